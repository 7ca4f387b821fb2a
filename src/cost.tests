// A booking has about a second of CPU, so its work mustn't grow with what else is booked. The bytes
// that it allocates stand in for that work, since each row that's read is copied.
import random
import sim
import ./network { Limit }
import ./piece { Piece }
import ./planner
import ./samples { book, depot, highway, hour, kind_of }
import ./schedule { Load }

// What it takes to book or refuse a random load, after a train has made this many round trips.
fn cost(seed: u64, round_trips: Int) -> Int {
  var rng = random.new(seed)
  limits: List<Limit> = List.filled_by(3, _ => 1 + rng.below(3))
  var state = highway(limits, ["K1 T1 T2 D1"])
  roads = 1 + rng.below(3)

  // It goes as one train, so that all its pieces come back. What it lacks for that rides out empty.
  back = min(rng.below(3), limits[..roads].min() else panic("it has a road"))
  (far_end, out) = (depot(roads), rng.below(back + 1))
  for i in 0..round_trips {
    book(edit state, "{i.zero_pad(3)}a", "A", far_end, 24 * i + 1, out)
    book(edit state, "{i.zero_pad(3)}b", far_end, "A", 24 * i + 13, back)
  }

  (from, to) = (depot(rng.below(2)), depot(2 + rng.below(2)))
  state.schedule.pieces.put("K2", Piece { kind: :truck, first_depot: from })
  for code in "T3 T4 T5 T6 D2".words() {
    first_depot = if rng.below(2) == 0 { from } else { depot(rng.below(4)) }
    state.schedule.pieces.put(code, Piece { kind: kind_of(code), first_depot })
  }

  departs = hour(24 * round_trips)
  load = Load { customer: "Someone", from, to, departs, trailers: rng.below(6) }
  route = state.network.quickest_route(from, to) else panic("a highway joins all its depots")
  sim.bytes_allocated(() => {
    _ = planner.book(edit state.schedule, "new", load, route, hour(0)) catch _ { return }
  })
}

// Saving the rows takes up to about this much more, when it happens to split the store's pages.
const page_splits = 20_000

test "ten times as many trains on the roads don't make a booking twice the work" (seed: u64) {
  set_time_limit(120s)
  expect cost(seed, 60) < 2 * cost(seed, 6) + page_splits
}
