import ./cancellation { Outcome, Refused }
import ./driving { drive, steps_of }
import ./samples {
  add_piece, after_a_double, book, highway, hour, legs, long_roads, lose, three_loads,
}
import ./state { State }

// The stranded bookings and then the changed ones, as in "Y; Z".
fn summary(outcome: Outcome) -> Text { "{outcome.stranded.join(" ")}; {outcome.changed.join(" ")}" }

fn cancel(edit state: State, id: Str) -> Text { summary(lose(edit state, :booking(id))) }

fn repair(edit state: State, code: Str, now: Moment = hour(0)) -> Text {
  summary(lose(edit state, :piece(code), now))
}

test "spares take over all of the missing pieces' later trips" {
  var state = three_loads("", "K2 T2", "K0 T0")
  expect cancel(edit state, "X") == "; Y Z"
  expect legs(state, "Y") + legs(state, "Z") == ["20 B>C K2 T2", "40 C>B K2 T2"]
}

test "a stand-in is of the missing piece's kind, and at its depot" {
  var state = three_loads("T3 K2 D1", "T2")
  expect repair(edit state, "T1") == "; X Y Z"
  expect legs(state, "X") == ["1 A>B K1 T3"]
}

test "a stranded booking holds on to no spare" {
  var state = three_loads("", "K2", "K3 T3")
  expect cancel(edit state, "X") == "Y; Z"
  expect legs(state, "Z") == ["40 C>B K3 T3"] and not state.schedule.has_trips("K2")
}

test "the booking that was made first gets the spare, though it leaves later" {
  var state = after_a_double("K2 K3 T3")
  book(edit state, "Y", "B", "C", 30, 1)
  book(edit state, "Z", "B", "C", 20, 1)
  expect cancel(edit state, "X") == "Z; Y"
  expect legs(state, "Y") == ["30 B>C K2 T3"]
}

test "spares stand in for an empty trailer and its dolly" {
  var state = after_a_double("K2 T3 T4 D2")
  book(edit state, "Y", "B", "C", 20, 1)
  book(edit state, "Z", "C", "B", 40, 2)
  expect legs(state, "Y") == ["20 B>C K1 T1 D1 T2"]
  expect cancel(edit state, "X") == "; Y Z"
  expect legs(state, "Y") + legs(state, "Z") == ["20 B>C K2 T3 D2 T4", "40 C>B K2 T3 D2 T4"]
  expect state.schedule.booking("Y").trailers == ["T3"]
}

test "an empty trailer takes no spare if it would still lack a dolly" {
  var state = after_a_double("K2 T3 T4")
  book(edit state, "Y", "B", "C", 20, 1)
  book(edit state, "Z", "C", "B", 40, 2)
  expect cancel(edit state, "X") == "Z; Y"
  expect legs(state, "Y") == ["20 B>C K2 T3"] and not state.schedule.has_trips("T4")
}

test "a booking is stranded if a later one no longer brings its stand-in" {
  var state = three_loads("K2 T2")
  book(edit state, "later", "A", "B", 2, 1)
  expect cancel(edit state, "X") == "; Y Z"
  expect cancel(edit state, "later") == "Y Z; "
}

// Y needs T3, which Z frees if it can't go.
fn with_a_double_to_follow(at_b: Str, at_c: Str = "") -> State {
  var state = after_a_double(at_b, at_c)
  book(edit state, "Y", "B", "C", 20, 1)
  book(edit state, "Z", "B", "C", 30, 2)
  expect legs(state, "Z") == ["30 B>C K2 T2 D1 T3"]
  state
}

test "a stranded booking frees a piece for an earlier one, and for those that follow it" {
  var state = with_a_double_to_follow("K2 K3 T3", "K0 T0")
  book(edit state, "back", "C", "B", 35, 1)
  expect cancel(edit state, "X") == "Z; Y back"
  expect legs(state, "Y") + legs(state, "back") == ["20 B>C K2 T3", "35 C>B K2 T3"]
}

test "of two bookings that each need the other's piece, the first is kept" {
  // Y has a trailer but no truck, and Z a truck but no trailer.
  var state = long_roads(["K1 T1", "K2", "K3 T3"])
  book(edit state, "W", "C", "B", 2, 1)
  book(edit state, "W2", "B", "C", 12, 0)
  book(edit state, "X", "A", "B", 1, 1)
  for id in ["Y", "Z"] { book(edit state, id, "B", "A", 20, 1) }
  expect legs(state, "Y") + legs(state, "Z") == ["20 B>A K1 T3", "20 B>A K2 T1"]
  expect cancel(edit state, "X") == "Z; Y"
}

test "a piece isn't spare if its own booking can go" {
  var state = with_a_double_to_follow("K2 K3 T3", "K4 T4 T5 D2")
  book(edit state, "relief", "C", "B", 15, 2)
  expect cancel(edit state, "X") == "Y; Z"
  expect legs(state, "Z") == ["30 B>C K2 T4 D2 T3"]
}

test "a booking takes a piece from one that couldn't go without it" {
  var state = long_roads(["K1 T1", "K2 T2 D1"])
  book(edit state, "X", "A", "B", 1, 1)
  book(edit state, "Y", "B", "C", 20, 1)
  book(edit state, "Z", "C", "B", 40, 2)
  expect legs(state, "Y") == ["20 B>C K1 T1 D1 T2"]
  expect cancel(edit state, "X") == "Z; Y"
  expect legs(state, "Y") == ["20 B>C K2 T2"]
}

// Y can only have T2 if Z is stranded, and Z is only stranded if Y is. Stranding either would leave
// spares that it could have gone with.
test "bookings that hang on one another in a circle are kept if the spares will do" {
  var state = long_roads(["K1 T1 K4 T4", "K2 K3 T2", "D1"])
  book(edit state, "X", "A", "B", 1, 1)
  book(edit state, "Y", "B", "C", 20, 1)
  book(edit state, "Y2", "B", "C", 30, 0)
  book(edit state, "Y3", "C", "B", 40, 0)
  book(edit state, "Z", "C", "B", 50, 2)
  book(edit state, "relief", "A", "B", 15, 1)
  expect legs(state, "Y2") == ["30 B>C K2 T2"]
  expect cancel(edit state, "X") == "; Y Y2 Z"
  expect legs(state, "Y") + legs(state, "Z") == ["20 B>C K3 T2", "50 C>B K3 T2 D1 T4"]
}

test "an empty trailer that has set out isn't swapped on its way, even to save its booking" {
  var state = highway([2, 2], ["K1 T1 T2 D1"])
  book(edit state, "X", "A", "C", 1, 1)
  book(edit state, "Y", "C", "B", 5, 2)
  add_piece(edit state, "T3", "B")
  expect repair(edit state, "T2", hour(1)) == "Y; "
}

test "a dolly that has been dropped is picked up again if it stands in on the same run" {
  var state = highway([2, 4], ["K1 K2 K3 T1 T2 T3 T4 T5 T6 T7 D1 D2 D3", "D5 D6 D7"])
  book(edit state, "X", "A", "C", 1, 7)
  expect repair(edit state, "D3", hour(1)) == "; X"
  expect state.schedule.pieces.update("D3", piece => piece.is_in_service = true)

  done = steps_of(state).filter(step => step.at <= hour(3))
  expect repair(edit state, "D5", hour(3)) == "; X"
  expect legs(state, "X").last_items(2) == ["1 A>B K3 T5 D3 T6", "4 B>C K3 T5 D3 T6 D6 T7"]
  expect steps_of(state).first_items(done.size) == done
  drive(state, steps_of(state))
}

test "a dolly moves to its booking's earlier train, if a spare comes in time for the later one" {
  var state = highway([2], ["K1 T1 T2 T3 T4 D1 D2"])
  book(edit state, "X", "A", "B", 1, 4)
  for code in "K2 T5 T6 D3".words() { add_piece(edit state, code, "B") }
  book(edit state, "relief", "B", "A", 1, 2)
  expect repair(edit state, "D1") == "; X"
  expect legs(state, "X") == ["1 A>B K1 T1 D2 T2", "2 B>A K1", "3 A>B K1 T3 D3 T4"]
}

test "a loaded trailer is replaced only until it has set out" {
  var state = highway([1, 1], ["K1 T1 T2 T3", "T4"])
  book(edit state, "X", "A", "C", 1, 2)
  expect repair(edit state, "T1", hour(1)) == "; "
  expect repair(edit state, "T2", hour(1)) == "; X"
  expect state.schedule.booking("X").trailers == ["T1", "T3"]
  expect repair(edit state, "T3", hour(1)) fails Refused { is_any_under_way: true, .. }
}

test "a piece that's out of service doesn't stand in, and a stand-in can be replaced in turn" {
  var state = three_loads("K2 K3")
  expect repair(edit state, "K2") == "; "
  expect repair(edit state, "K1") == "; X Y Z"
  expect legs(state, "Z") == ["40 C>B K3 T1"]

  add_piece(edit state, "K4", "C")
  book(edit state, "other", "C", "B", 1, 0)
  book(edit state, "out", "B", "A", 50, 0)
  expect repair(edit state, "K3", hour(45)) == "; out"
  expect legs(state, "out") == ["50 B>A K4"]
}

// An id's digit gives the order of booking.
test "two bookings that can only go together are both kept" {
  var state = highway([3], ["K1 K2 T1", "T2"])
  book(edit state, "1X", "A", "B", 1, 1)
  book(edit state, "2L", "A", "B", 2, 0)
  book(edit state, "3Z", "B", "A", 3, 1)
  book(edit state, "4Y", "B", "A", 2, 1)
  book(edit state, "5M", "A", "B", 5, 0)
  book(edit state, "6V", "A", "B", 11, 1)
  book(edit state, "7W", "B", "A", 7, 1)
  expect cancel(edit state, "1X") == "4Y; 3Z 5M 7W 6V"
  expect legs(state, "3Z") == ["3 B>A K2 T2"]
}

test "a repair strands nothing if the empties that stay behind and the spares will do" {
  var state = highway([3, 3], ["K1 T1 T2 D1", "K2"])
  book(edit state, "P", "A", "C", 1, 1)
  book(edit state, "X", "B", "A", 6, 1)
  add_piece(edit state, "T3", "B")
  book(edit state, "Y", "C", "B", 6, 2)
  for (code, at) in [("T4", "C"), ("D2", "C"), ("T5", "A"), ("D3", "A")] {
    add_piece(edit state, code, at)
  }

  book(edit state, "Z", "A", "B", 11, 2)
  expect repair(edit state, "T2") == "; X Y Z"
  expect legs(state, "P") == ["1 A>B K1 T1", "2 B>C K1 T1"]
  expect ["X", "Y", "Z"].flat_map(id => legs(state, id))
    == ["6 B>A K2 T3", "6 C>B K1 T1 D2 T4", "11 A>B K2 T3 D3 T5"]
}

// X brings a trailer that L takes on empty for Y, and another for Z. B has just one spare trailer.
fn with_an_empty_or_a_load() -> State {
  var state = highway([3, 3], ["K1 T1 T2 D1", "K2"])
  book(edit state, "L", "B", "C", 3, 0)
  book(edit state, "X", "A", "B", 1, 2)
  book(edit state, "Y", "C", "B", 6, 1)
  book(edit state, "Z", "B", "A", 6, 1)
  for code in ["K3", "T3"] { add_piece(edit state, code, "B") }
  state
}

test "a run goes without an empty that isn't needed, if that saves a load" {
  var state = with_an_empty_or_a_load()
  add_piece(edit state, "T4", "C")
  expect cancel(edit state, "X") == "; Y Z"
  expect ["L", "Y", "Z"].flat_map(id => legs(state, id))
    == ["3 B>C K2", "6 C>B K2 T4", "6 B>A K3 T3"]
}

test "an empty that's needed gets the spare before a later booking does" {
  var state = with_an_empty_or_a_load()
  expect cancel(edit state, "X") == "Z; L Y"
  expect legs(state, "L") + legs(state, "Y") == ["3 B>C K2 T3", "6 C>B K2 T3"]
}

test "a load that an unneeded empty would strand still gets a spare before a later one does" {
  var state = highway([1, 1], ["K1 K4 T1 T2", "K2"])
  book(edit state, "L", "B", "C", 3, 0)
  book(edit state, "X", "A", "B", 1, 2)
  book(edit state, "Y", "C", "B", 6, 1)
  book(edit state, "Z", "B", "A", 6, 1)
  book(edit state, "later", "B", "A", 6, 0)
  for (code, at) in [("K3", "B"), ("T3", "B"), ("T4", "C")] { add_piece(edit state, code, at) }
  expect cancel(edit state, "X") == "later; Y Z"
  expect legs(state, "Z") == ["6 B>A K3 T3"]
}
