import ./cancellation
import ./samples { book, broken_rule, highway, hour, legs, three_loads }
import ./state { State }

// A refusal has to change nothing, and a success has to pass the rules.
fn try_choosing(edit state: State, run_id: Text, truck: Text, now: Moment = hour(0)) -> Refused? {
  before = copy state
  choose(edit state.schedule, run_id, truck, now) catch refused {
    expect state.schedule.has_same_bookings(before.schedule)
    return refused
  }

  expect broken_rule(before, state, now, :clerk) is none
  expect state.schedule.run(run_id).truck == truck
  none
}

fn trucks_of_three(state: State) -> List<Text> {
  ["X-1", "Y-1", "Z-1"].map(id => state.schedule.run(id).truck)
}

test "the chosen truck makes every leg, even a drive back" {
  var state = highway([3, 1], ["K1 K2 T1 T2 D1"])
  book(edit state, "X", "A", "C", 1, 2)
  expect try_choosing(edit state, "X-1", "K2") is none
  expect legs(state, "X") == ["1 A>B K2 T1 D1 T2", "2 B>C K2 T1", "3 C>B K2", "4 B>C K2 T2"]
}

test "it takes over the old truck's later runs, and choosing the old one undoes that" {
  var state = three_loads("", "K2", "K3")
  expect try_choosing(edit state, "Y-1", "K2") is none
  expect trucks_of_three(state) == ["K1", "K2", "K2"]
  expect try_choosing(edit state, "Y-1", "K1") is none
  expect trucks_of_three(state) == ["K1", "K1", "K1"]
}

test "a truck that has finished its part of the load may take another of its runs" {
  var state = highway([1, 2, 1], ["K1 K2 T1 T2", "D1", "K3"])
  book(edit state, "X", "A", "D", 1, 2)
  book(edit state, "Y", "B", "C", 2, 0)
  expect try_choosing(edit state, "X-3", "K2") is none
  expect legs(state, "X")[3..] == ["1 A>B K2 T2", "3 C>D K2 T2"]
  expect state.schedule.booking("X").run_ids == ["X-1", "X-2", "X-3"]

  // Each of the two now counts on the other to bring it K2, but X still has a stand-in.
  var without_y = copy state.schedule
  expect cancellation.cancel(edit without_y, :booking("Y"), [], hour(0)).changed == ["X"]
  expect cancellation.cancel(edit state.schedule, :booking("X"), ["Y"], hour(0)).stranded == ["Y"]
}

test "a run has left from the moment of its first train, whatever truck is chosen" {
  var state = three_loads("K2")
  expect try_choosing(edit state, "X-1", each("K1", "K2", "K9"), hour(1)) == :already_left
  expect try_choosing(edit state, "X-1", "K2", hour(1) - 1s) is none
}

test "a code that's unknown, retired or another kind's is not a truck" {
  var state = three_loads("K2 T2 D1")
  expect state.schedule.pieces.update("K2", piece => piece.is_retired = true)
  expect try_choosing(edit state, "X-1", each("K9", "K2", "T2", "D1")) == :not_a_truck
}

test "a truck isn't spare if it's elsewhere, out of service, or idle until a later trip" {
  var state = three_loads("K2 K3", "K4")
  book(edit state, "later", "A", "B", 100, 0)
  _ = cancellation.cancel(edit state.schedule, :piece("K3"), [], hour(0))
  expect try_choosing(edit state, "X-1", each("K2", "K3", "K4")) == :not_spare
}

test "a chosen truck gets a stand-in like any other" {
  var state = three_loads("K2")
  expect try_choosing(edit state, "X-1", "K2") is none
  outcome = cancellation.cancel(edit state.schedule, :piece("K2"), [], hour(0))
  expect outcome.changed == ["X", "Y", "Z"] and trucks_of_three(state) == ["K1", "K1", "K1"]
}
