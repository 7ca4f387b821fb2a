import ./samples { book, highway, hour, legs, lose }
import ./state { State }

test "a canceled booking's pieces can be booked again" {
  var state = highway([2, 1], ["K1 T1 T2 D1"])
  book(edit state, "a", "A", "C", 1, 2)
  expect lose(edit state, :booking("a")).stranded.is_empty()
  expect state.schedule.legs.size() == 0 and state.schedule.runs.size() == 0
  book(edit state, "b", "A", "B", 1, 2)
}

test "bookings are stranded by one another, and others are left alone" {
  var state = highway([1, 1, 1], ["K1 T1 K2 T2", "", "K3"])
  book(edit state, "a", "A", "B", 1, 1)
  book(edit state, "b", "B", "C", 2, 1)
  book(edit state, "c", "C", "D", 3, 1)
  book(edit state, "other", "A", "B", 2, 1)
  expect lose(edit state, :booking("a")).stranded == ["b", "c"]
  expect legs(state, "other") == ["2 A>B K2 T2"]
}

test "a booking isn't stranded if its pieces never leave its depot" {
  var state = highway([1], ["K1 T1"])
  book(edit state, "out", "A", "B", 1, 1)
  book(edit state, "back", "B", "A", 2, 1)
  book(edit state, "again", "A", "B", 3, 1)
  expect lose(edit state, :booking("out")).stranded == ["back"]
  expect legs(state, "again") == ["3 A>B K1 T1"]
}

test "a missing dolly strands a booking" {
  var state = highway([2, 1], ["K1 T1 T2 D1", "K2 K3 T3 T4"])
  book(edit state, "a", "A", "C", 1, 2)
  book(edit state, "double", "B", "A", 9, 2)
  expect legs(state, "double") == ["9 B>A K3 T3 D1 T4"]
  expect lose(edit state, :booking("a")).stranded == ["double"]
}

// The host's second trailer is an empty for "single", which has a truck of its own.
fn with_an_empty() -> State {
  var state = highway([2, 2], ["K1 T1 T2 D1", "K2"])
  book(edit state, "host", "A", "C", 1, 1)
  book(edit state, "single", "B", "A", 5, 1)
  expect legs(state, "host") == ["1 A>B K1 T1 D1 T2", "2 B>C K1 T1"]
  state
}

test "canceling a run strands the booking whose empty trailer it pulls" {
  var state = with_an_empty()
  expect lose(edit state, :booking("host")).stranded == ["single"]
}

test "a canceled booking's empty trailer is taken off, unless it has left" {
  var state = with_an_empty()
  expect lose(edit state, :booking("single")).stranded.is_empty()
  expect legs(state, "host") == ["1 A>B K1 T1", "2 B>C K1 T1"]

  state = with_an_empty()
  expect lose(edit state, :booking("single"), hour(1)).stranded.is_empty()
  expect legs(state, "host") == ["1 A>B K1 T1 D1 T2", "2 B>C K1 T1"]
}

test "a run goes without an empty trailer that won't be there" {
  var state = highway([2, 2], ["K1 T1", "K2 T2 D1", "K3"])
  book(edit state, "host", "B", "C", 3, 1)
  book(edit state, "feeder", "A", "B", 1, 1)
  book(edit state, "double", "C", "B", 4, 2)
  expect legs(state, "host") == ["3 B>C K2 T2 D1 T1"]
  expect lose(edit state, :booking("feeder")).stranded == ["double"]
  expect legs(state, "host") == ["3 B>C K2 T2"]
}

test "a booking that takes over a fetched dolly is stranded when the fetch is undone" {
  var state = highway([2, 2], ["K1 T1 T2 D1", "K2", "K3 T3 K4 T4"])
  book(edit state, "host", "A", "C", 1, 1)
  book(edit state, "single", "B", "A", 5, 1)
  for id in ["x", "y"] { book(edit state, id, "C", "B", 1, 1) }
  book(edit state, "double", "B", "A", 6, 2)
  expect lose(edit state, :booking("single")).stranded == ["double"]
}

// Booking 2 is only stranded at 5:00, for want of the spare truck that 1 brings to E. That leaves
// its K4 at A, which is where 5 needs it at 3:00.
test "a booking isn't stranded if a later loss puts its piece back" {
  var state = highway([1, 2, 2, 2, 1], ["K1 K2 K3 K4 T1 T2 T3 T4", "D1 D2 T5 T6"])
  book(edit state, "1", "A", "E", 1, 2)
  book(edit state, "2", "A", "F", 1, 2)
  book(edit state, "3", "B", "A", 2, 2)
  for id in ["4", "5"] { book(edit state, id, "A", "B", 3, 0) }
  expect legs(state, "2").has("5 E>F K1 T4") and legs(state, "5") == ["3 A>B K4"]
  expect lose(edit state, :booking("1")).stranded == ["2", "3"]
}

test "an empty trailer doesn't miss its dolly once it's the first" {
  var state = highway([2, 2], ["K2 T1 T3 D1", "", "K1 T2"])
  book(edit state, "1", "A", "B", 1, 2)
  book(edit state, "2", "C", "B", 1, 1)
  book(edit state, "3", "B", "A", 3, 0)
  book(edit state, "4", "A", "B", 5, 2)
  expect legs(state, "3") == ["3 B>A K1 T1 D1 T2"]
  expect lose(edit state, :booking("1")).stranded.is_empty()
  expect legs(state, "3") == ["3 B>A K1 T2"]
}
