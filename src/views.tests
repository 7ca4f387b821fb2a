import ./cancellation
import ./network { Road }
import ./samples { add_piece, add_piece, book, highway, hour, legs }
import ./state { State }

fn steps(state: State, run_id: Str) -> List<Text> {
  run(state.schedule, run_id).legs.map(leg => "+{leg.pick_up.join(" ")} -{leg.drop.join(" ")}")
}

// K1 waits at B from 2:00 to 4:00 for the rest of its load. It brings D3 and T4 there, as an empty.
fn with_a_wait() -> State {
  var state = highway([2, 4], ["K1 T1 T2 T3 T4 D1 D3", "K2 D2"])
  book(edit state, "1", "B", "A", 2, 0)
  book(edit state, "2", "A", "C", 1, 3)
  state.network.roads.put(("A", "B"), Road { minutes: 60, max_trailers: 3 })
  expect state.schedule.apply_limit(("A", "B"), 3, hour(0)).is_empty()
  add_piece(edit state, "K3", "B")
  book(edit state, "3", "B", "A", 2, 1)
  state
}

test "an empty trailer is dropped if it makes other trips while its truck waits" {
  var state = with_a_wait()
  book(edit state, "4", "A", "B", 3, 1)
  book(edit state, "5", "C", "B", 5, 4)
  expect legs(state, "2")[..2] == ["1 A>B K1 T1 D1 T2 D3 T4", "4 B>C K1 T1 D1 T2 D2 T3 D3 T4"]
  expect steps(state, "2-1") == ["+T1 D1 T2 D3 T4 -D3 T4", "+D2 T3 D3 T4 -T1 D1 T2 D2 T3 D3 T4"]
}

test "a dolly that has been dropped is picked up again for a later booking" {
  var state = with_a_wait()
  add_piece(edit state, "T5", "B")
  book(edit state, "4", "C", "B", 5, 4, now: hour(3))
  expect steps(state, "2-1") == ["+T1 D1 T2 D3 T4 -D3 T4", "+D2 T3 D3 T5 -T1 D1 T2 D2 T3 D3 T5"]
}

test "trailers that change places are dropped and picked up again" {
  var state = highway([2], ["T1 T2 D1", "K1 T3"])
  book(edit state, "W", "B", "A", 1, 1)
  book(edit state, "X", "A", "B", 2, 3)
  add_piece(edit state, "K2", "A")
  book(edit state, "Y", "A", "B", 6, 2)
  expect legs(state, "X")[..2] == ["2 A>B K1 T3 D1 T1", "3 B>A K1 T1 D1 T3"]
  expect steps(state, "X-1")[..2] == ["+T3 D1 T1 -T3 D1 T1", "+T1 D1 T3 -T1 D1 T3"]
}

test "a drop that has been made stays, though a stand-in does away with the change of places" {
  var state = with_a_wait()
  swapped = Map<Text, Text>.of_pairs([("D1", "D2"), ("D2", "D1")])
  expect state.schedule.legs.update(("2-1", 1), leg => leg.train = leg.train.with_codes(swapped))
  expect steps(state, "2-1") == ["+T1 D1 T2 D3 T4 -D1 T2 D3 T4", "+D2 T2 D1 T3 -T1 D2 T2 D1 T3"]

  _ = cancellation.cancel(edit state.schedule, :piece("D1"), [], hour(3))
  expect steps(state, "2-1") == ["+T1 D1 T2 D3 T4 -D1 T2 D3 T4", "+D2 T2 D3 T3 -T1 D2 T2 D3 T3"]
}
