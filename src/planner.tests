import ./network { Limit }
import ./samples { add_piece, highway, hour, legs, put_road }
import ./schedule { LoadSize }
import ./state { State }

test "a train is made of the pieces at its depot" {
  var state = highway([3, 3], ["K1 T1 T2 T3 D1 D2", "K2 T4 D3"])
  samples.book(edit state, "a", "A", "C", 1, 3)
  expect legs(state, "a") == ["1 A>B K1 T1 D1 T2 D2 T3", "2 B>C K1 T1 D1 T2 D2 T3"]
  expect state.schedule.bookings.get("a")?.arrives == hour(3)
}

test "a piece is used again where it was left, once it has got there" {
  var state = highway([3], ["K1 T1"])
  samples.book(edit state, "a", "A", "B", 2, 1)
  expect samples.book(edit state, "b", "A", "B", 9, 1) fails Shortage {
    kind: :truck,
    depot: "A",
    ..,
  }

  expect samples.book(edit state, "b", "B", "A", 2, 1) fails Shortage {
    kind: :truck,
    depot: "B",
    ..,
  }

  // They're at A until 2:00, but booking a needs them there then.
  expect samples.book(edit state, "b", "A", "B", 1, 1) fails Shortage { .. }

  samples.book(edit state, "b", "B", "A", 3, 1)
  expect legs(state, "b") == ["3 B>A K1 T1"]
}

test "a refusal says which piece is missing" {
  var state = highway([3], ["K1 T1 T2"])
  expect samples.book(edit state, "a", "A", "B", 1, 3) fails Shortage { kind: :trailer, .. }
  expect samples.book(edit state, "a", "A", "B", 1, 2) fails Shortage { kind: :dolly, .. }
}

test "where the limit shrinks, the truck comes back for the trailer that it dropped" {
  var state = highway([3, 2], ["K1 T1 T2 T3 D1 D2"])
  samples.book(edit state, "a", "A", "C", 1, 3)
  expect legs(state, "a")
    == ["1 A>B K1 T1 D1 T2 D2 T3", "2 B>C K1 T1 D1 T2", "3 C>B K1", "4 B>C K1 T3"]
  expect state.schedule.final_place("D2").depot == "B"
  expect state.schedule.bookings.get("a")?.arrives == hour(5)
}

test "a spare truck takes a dropped trailer on, if it can leave sooner" {
  var state = highway([2, 1], ["K1 T1 T2 D1", "", "K2"])
  samples.book(edit state, "spare", "C", "B", each(2, 4), 0)
  samples.book(edit state, "a", "A", "C", 1, 2)
  is_early = state.schedule.place_before("K2", hour(3)).depot == "B"
  rest: List<Text> = if is_early { ["3 B>C K2 T2"] } else { ["3 C>B K1", "4 B>C K1 T2"] }
  expect legs(state, "a") == ["1 A>B K1 T1 D1 T2", "2 B>C K1 T1"] + rest
}

test "where the limit grows, the trailers are joined up" {
  var state = highway([1, 2], ["K1 K2 T1 T2", "D1"])
  samples.book(edit state, "a", "A", "C", 1, 2)
  expect legs(state, "a") == ["1 A>B K1 T1", "2 B>C K1 T1 D1 T2", "1 A>B K2 T2"]
}

test "where there's no dolly to join them, the trailers go on in shorter trains" {
  var state = highway([1, 2], ["K1 K2 T1 T2"])
  samples.book(edit state, "a", "A", "C", 1, 2)
  expect legs(state, "a") == ["1 A>B K1 T1", "2 B>C K1 T1", "1 A>B K2 T2", "2 B>C K2 T2"]
}

test "a load of no trailers moves a truck" {
  var state = highway([1, 2], ["K1 T1"])
  samples.book(edit state, "a", "A", "C", 1, 0)
  expect legs(state, "a") == ["1 A>B K1", "2 B>C K1"]
}

// Road A–B takes ten hours and allows one trailer. So if K1 is the only truck at A, a load that
// departs at hour 0 gets to B at hours 10, 30, 50 and so on.
fn behind_a_bottleneck(hours_to_c: Int, limit_to_c: Limit, fleet: [Str]) -> State {
  var state = highway([1, limit_to_c], fleet)
  put_road(edit state, "A", "B", 10, 1)
  put_road(edit state, "B", "C", hours_to_c, limit_to_c)
  state
}

// Books that load, and returns the legs that it has beyond road A–B.
fn book_past_b(edit state: State, trailers: LoadSize, to: Str = "C") -> List<Text> {
  samples.book(edit state, "load", "A", to, 0, trailers, now: hour(-1))
  legs(state, "load").filter(leg => not leg.contains("A"))
}

test "a truck doesn't drive back for a trailer that the truck that brings it can take on" {
  var state = behind_a_bottleneck(2, 2, ["K1 T1 T2 T3", "K2 D1"])
  expect book_past_b(edit state, 3) == ["50 B>C K1 T3", "30 B>C K2 T1 D1 T2"]
  expect state.schedule.booking("load").arrives == hour(52)
}

test "trailers that can only go on singly don't wait for one another" {
  var state = behind_a_bottleneck(10, 3, ["K1 T1 T2 T3", "K2"])
  expect book_past_b(edit state, 3) == ["50 B>C K1 T3", "10 B>C K2 T1", "20 C>B K2", "30 B>C K2 T2"]
  expect state.schedule.booking("load").arrives == hour(60)
}

test "a train that's a dolly short leaves with the trailers that came first" {
  var state = behind_a_bottleneck(10, 3, ["K1 T1 T2 T3", "K2 D1"])
  expect book_past_b(edit state, 3) == ["50 B>C K1 T3", "30 B>C K2 T1 D1 T2"]
  expect state.schedule.booking("load").arrives == hour(60)
}

test "a train that has all its dollies waits for all its trailers" {
  var state = behind_a_bottleneck(10, 3, ["K1 T1 T2 T3", "K2 D1 D2"])
  expect book_past_b(edit state, 3) == ["50 B>C K1 T1 D1 T2 D2 T3"]
  expect state.schedule.booking("load").arrives == hour(60)
}

// Books a double from E, which leaves K3, two trailers and D1 at B at that hour.
fn bring_a_dolly(edit state: State, arrives: Int) {
  put_road(edit state, "E", "B", 1, 2)
  for code in "K3 T8 T9 D1".words() { add_piece(edit state, code, "E") }

  samples.book(edit state, "double", "E", "B", arrives - 1, 2)
}

test "a short train waits for its own dolly, and no longer" {
  var state = behind_a_bottleneck(10, 3, ["K1 T1 T2 T3", "K2"])
  bring_a_dolly(edit state, 35)
  expect book_past_b(edit state, 3) == ["50 B>C K1 T3", "35 B>C K3 T1 D1 T2"]
  expect state.schedule.booking("load").arrives == hour(60)
}

test "a train counts on a dolly that comes by the time that it could leave in full" {
  var state = behind_a_bottleneck(10, 3, ["K1 T1 T2 T3", "K2"])
  arrives = each(50, 51)
  bring_a_dolly(edit state, arrives)
  first = if arrives == 50 { "50 B>C K1 T1 D1 T2" } else { "10 B>C K2 T1" }
  expect book_past_b(edit state, 3).has(first)
}

test "a trailer that passes a train that's waiting for its dolly is the first to go on" {
  var state = behind_a_bottleneck(10, 4, ["K1 T1 T2 T3 T4", "K2"])
  put_road(edit state, "C", "D", 1, 1)
  bring_a_dolly(edit state, 65)
  expect book_past_b(edit state, 4, to: "D").sorted() == [
    "50 B>C K2 T3",
    "60 C>D K2 T3",
    "61 D>C K2",
    "65 B>C K3 T1 D1 T2",
    "70 B>C K1 T4",
    "75 C>D K2 T2",
    "75 C>D K3 T1",
    "80 C>D K1 T4",
  ]
}

test "a truck that drives back brings the dolly for its next train" {
  var state = highway([2], ["K1 T1 T2 T3 T4 D1", "T8 T9"])
  samples.book(edit state, "a", "A", "B", 1, 4)
  expect legs(state, "a") == ["1 A>B K1 T1 D1 T2", "2 B>A K1 T8 D1 T9", "3 A>B K1 T3 D1 T4"]
}

test "a truck that drives back for a short train brings a dolly, if it still leaves sooner" {
  var five = behind_a_bottleneck(10, 3, ["K1 T1 T2 T3 T4 T5", "K2 D1", "T8 T9"])
  var four = copy five
  expect book_past_b(edit five, 5)
    == ["90 B>C K1 T5", "30 B>C K2 T1 D1 T2", "40 C>B K2 T8 D1 T9", "70 B>C K2 T3 D1 T4"]
  expect book_past_b(edit four, 4)
    == ["70 B>C K1 T4", "30 B>C K2 T1 D1 T2", "40 C>B K2", "50 B>C K2 T3"]
}
