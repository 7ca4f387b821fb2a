import ./cancellation { Outcome }
import ./samples { after_a_double, book, broken_rule, hour, legs, three_loads }
import ./state { State }

// Returns the stranded bookings and then the changed ones, as in "Y; Z".
fn cancel(edit state: State, id: Str, now: Moment = hour(0)) -> Text {
  before = copy state
  outcome = cancellation.cancel(edit state.schedule, id, before.schedule.bookings.all().keys(), now)
  expect broken_rule(before, state, now, :clerk) is none
  "{outcome.stranded.join(" ")}; {outcome.changed.join(" ")}"
}

test "spares take over all of the missing pieces' later trips" {
  var state = three_loads("", "K2 T2", "K0 T0")
  expect cancel(edit state, "X") == "; Y Z"
  expect legs(state, "Y") + legs(state, "Z") == ["20 B>C K2 T2", "40 C>B K2 T2"]
}

test "a stranded booking holds on to no spare" {
  var state = three_loads("", "K2", "K3 T3")
  expect cancel(edit state, "X") == "Y; Z"
  expect legs(state, "Z") == ["40 C>B K3 T3"] and not state.schedule.has_trips("K2")
}

test "the booking that was made first gets the spare, though it leaves later" {
  var state = after_a_double("K2 K3 T3")
  book(edit state, "Y", "B", "C", 30, 1)
  book(edit state, "Z", "B", "C", 20, 1)
  expect cancel(edit state, "X") == "Z; Y"
  expect legs(state, "Y") == ["30 B>C K2 T3"]
}

test "spares stand in for an empty trailer and its dolly" {
  var state = after_a_double("K2 T3 T4 D2")
  book(edit state, "Y", "B", "C", 20, 1)
  book(edit state, "Z", "C", "B", 40, 2)
  expect legs(state, "Y") == ["20 B>C K1 T1 D1 T2"]
  expect cancel(edit state, "X") == "; Y Z"
  expect legs(state, "Y") + legs(state, "Z") == ["20 B>C K2 T3 D2 T4", "40 C>B K2 T3 D2 T4"]
  expect state.schedule.booking("Y").trailers == ["T3"]
}

test "an empty trailer takes no spare if it would still lack a dolly" {
  var state = after_a_double("K2 T3 T4")
  book(edit state, "Y", "B", "C", 20, 1)
  book(edit state, "Z", "C", "B", 40, 2)
  expect cancel(edit state, "X") == "Z; Y"
  expect legs(state, "Y") == ["20 B>C K2 T3"] and not state.schedule.has_trips("T4")
}

test "a booking is stranded if a later one no longer brings its stand-in" {
  var state = three_loads("K2 T2")
  book(edit state, "later", "A", "B", 2, 1)
  expect cancel(edit state, "X") == "; Y Z"
  expect cancel(edit state, "later") == "Y Z; "
}
