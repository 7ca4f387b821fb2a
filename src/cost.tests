// Other writes wait for a change, so its work mustn't grow faster than what it changes. The bytes
// that it allocates stand in for that work, since each row that's read is copied.
import random
import sim
import ./cancellation { Loss }
import ./network { Limit }
import ./planner
import ./samples { add_piece, book, broken_rule, busy_highway, depot, highway, hour }
import ./schedule { Load }
import ./settlement
import ./state { State }
import ./truck_choice

// What it takes to book or refuse a random load, after a train has made this many round trips.
fn cost(seed: u64, round_trips: Int) -> Int {
  var rng = random.new(seed)
  limits: List<Limit> = List.filled_by(3, _ => 1 + rng.below(3))
  var state = highway(limits, ["K1 T1 T2 D1"])
  roads = 1 + rng.below(3)

  // It goes as one train, so that all its pieces come back. What it lacks for that rides out empty.
  back = min(rng.below(3), limits[..roads].min() else panic("it has a road"))
  (far_end, out) = (depot(roads), rng.below(back + 1))
  for i in 0..round_trips {
    book(edit state, "{i.zero_pad(3)}a", "A", far_end, 24 * i + 1, out)
    book(edit state, "{i.zero_pad(3)}b", far_end, "A", 24 * i + 13, back)
  }

  (from, to) = (depot(rng.below(2)), depot(2 + rng.below(2)))
  add_piece(edit state, "K2", from)
  for code in "T3 T4 T5 T6 D2".words() {
    first_depot = if rng.below(2) == 0 { from } else { depot(rng.below(4)) }
    add_piece(edit state, code, first_depot)
  }

  departs = hour(24 * round_trips)
  load = Load { customer: "Someone", from, to, departs, trailers: rng.below(6) }
  route = state.network.quickest_route(from, to) else panic("a highway joins all its depots")
  sim.bytes_allocated(() => {
    _ = planner.book(edit state.schedule, "new", load, route, hour(0)) catch _ { return }
  })
}

// Saving the rows takes up to about this much more, when it happens to split the store's pages.
const page_splits = 20_000

test "ten times as many trains on the roads don't make a booking twice the work" (seed: u64) {
  set_time_limit(120s)
  expect cost(seed, 60) < 2 * cost(seed, 6) + page_splits
}

// A double goes to B, where there are spares, and then makes this many more runs. They have no
// driver, or are shared among a few.
fn shuttle(runs: Int, drivers: Int) -> State {
  var state = highway([2], ["K1 T1 T2 D1", "K2 T3 T4 D2"])
  for i in 0..=runs {
    id = i.zero_pad(3)
    book(edit state, id, depot(i % 2), depot(1 - i % 2), i + 1, 2)
    if drivers > 0 {
      _ = state.schedule.runs.update("{id}-1", it => it.driver = "{i % drivers}")
    }
  }

  state
}

// What it takes to make and check a change that replaces a piece on all of this many runs.
fn handover_cost(how: Str, drivers: Int, runs: Int) -> Int {
  before = shuttle(runs, drivers)

  // A repair comes once the first run has left, since the spares are at its far end.
  now = hour(if how is "choose" | "cancel" { 0 } else { 1 })
  var after = copy before
  sim.bytes_allocated(() => {
    match how {
      "choose" => truck_choice.choose(edit after.schedule, "001-1", "K2", now)
      "cancel" => _ = cancellation.cancel(edit after.schedule, :booking("000"), [], now)
      else => _ = cancellation.cancel(edit after.schedule, :piece(how), [], now)
    }

    expect broken_rule(before, after, now) is none
  })
}

test "a piece takes over ten times as many runs with about ten times the work" {
  set_time_limit(120s)
  (how, drivers) = (each("choose", "cancel", "K1", "T1", "D1"), each(0, 1, 2))
  expect handover_cost(how, drivers, 400) < 12 * handover_cost(how, drivers, 40)
}

test "on a busy schedule, a cancellation or a repair is less work than reading it fifty times" {
  set_time_limit(120s)
  state = busy_highway(u64(each(0..4)))
  reading_cost = sim.bytes_allocated(() => _ = state.schedule.legs.all().values())
  for loss in [Loss.booking("000"), Loss.booking("001"), Loss.piece("K0"), Loss.piece("T0")] {
    var after = copy state.schedule
    loss_cost = sim.bytes_allocated(() => {
      _ = cancellation.cancel(edit after, loss, [], hour(0)) catch _ { return }
    })

    expect loss_cost < 50 * reading_cost
  }
}

fn late_cancellation_cost(runs: Int) -> Int {
  (state, loss) = (shuttle(runs, drivers: 0), Loss.booking((runs - 2).zero_pad(3)))
  sim.bytes_allocated(() => _ = settlement.settle(state.schedule, loss, hour(0)))
}

test "a cancellation doesn't read the bookings that it leaves alone" {
  expect late_cancellation_cost(200) < 2 * late_cancellation_cost(20)
}
