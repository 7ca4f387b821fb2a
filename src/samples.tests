// Small fleets and maps for the tests. A piece's first letter gives its kind: K for a truck, T for
// a trailer and D for a dolly.
import random
import server/saved_state
import ./cancellation { Loss, Outcome }
import ./network { Depot, Limit, Road, road_key }
import ./piece { Kind, Piece }
import ./planner
import ./roles { Role }
import ./schedule { Load, LoadSize }
import ./state { State }
import ./step_limits

pub fn hour(n: Int) -> Moment { Moment.epoch() + 1h * n }

// A line of depots called A, B, C and so on, an hour apart, whose roads have these limits. `fleet`
// lists the pieces at each depot, as in ["K1 T1", "", "K2"].
pub fn highway(limits: [Limit], fleet: [Str]) -> State {
  var state = State {}
  for i in 0..=limits.size {
    state.network.depots.put(depot(i), Depot { name: "A depot" })
  }

  for i, max_trailers in limits {
    state.network.roads.put(road_key(depot(i), depot(i + 1)), Road { minutes: 60, max_trailers })
  }

  for i, codes in fleet {
    for code in codes.words() { add_piece(edit state, code, depot(i)) }
  }

  state
}

// Roads A-B and B-C each take ten hours, and allow three trailers.
pub fn long_roads(fleet: [Str]) -> State {
  var state = highway([3, 3], fleet)
  for (from, to) in [("A", "B"), ("B", "C")] { put_road(edit state, from, to, 10, 3) }
  state
}

// K1 and T1 take load X from A to B, then Y on to C, and then Z back to B.
pub fn three_loads(at_a: Str, at_b: Str = "", at_c: Str = "") -> State {
  var state = long_roads(["K1 T1 {at_a}", at_b, at_c])
  book(edit state, "X", "A", "B", 1, 1)
  book(edit state, "Y", "B", "C", 20, 1)
  book(edit state, "Z", "C", "B", 40, 1)
  state
}

// K1, T1, D1 and T2 take load X from A to B.
pub fn after_a_double(at_b: Str, at_c: Str = "") -> State {
  var state = long_roads(["K1 T1 T2 D1", at_b, at_c])
  book(edit state, "X", "A", "B", 1, 2)
  state
}

// Loads of every length go all over a highway, so that most of them hang on the first few.
pub fn busy_highway(seed: u64) -> State {
  var rng = random.new(seed)
  var state = highway(List.filled_by(5, _ => 2 + rng.below(2)), [])
  for (letter, count) in [("K", 24), ("T", 60), ("D", 36)] {
    for i in 0..count { add_piece(edit state, "{letter}{i}", depot(i % 6)) }
  }

  for i in 0..400 {
    from = rng.below(6)
    to = (from + 1 + rng.below(5)) % 6
    book(edit state, i.zero_pad(3), depot(from), depot(to), 1 + i / 3, 1 + rng.below(3)) catch _ {}
  }

  state
}

pub fn add_piece(edit state: State, code: Str, first_depot: Str) {
  state.schedule.pieces.put(code, Piece { kind: kind_of(code), first_depot })
}

pub fn put_road(edit state: State, from: Str, to: Str, hours: Int, max_trailers: Limit) {
  state.network.roads.put(road_key(from, to), Road { minutes: 60 * hours, max_trailers })
}

pub fn depot(position: Int) -> Text { "{Char(u8(65 + position))}" }

pub fn kind_of(code: Str) -> Kind {
  if code.starts_with("K") { :truck } else if code.starts_with("T") { :trailer } else { :dolly }
}

// The rule that this change breaks, if any.
pub fn broken_rule(
  before: State,
  after: State,
  now: Moment = hour(0),
  role: Role = :manager,
) -> Text? {
  var tx = saved_state.fake_tx("someone", now, role.rank)
  saved_state.run_rules(before, after, edit tx)
  broken = try tx.broken_rule
  broken.text()
}

// Books a load as its route does: a failure changes nothing, and a success has to pass the rules.
pub fn book(
  edit state: State,
  id: Str,
  from: Str,
  to: Str,
  departs: Int,
  trailers: LoadSize,
  now: Moment = hour(0),
) {
  route = state.network.quickest_route(from, to) else panic("a highway joins all its depots")
  load = Load { customer: "Someone", from, to, departs: hour(departs), trailers }
  var after = copy state
  _ = planner.book(edit after.schedule, id, load, route, now)
  expect broken_rule(state, after, now, :clerk) is none
  state = after
}

// Cancels a booking or takes a piece out of service as its route does, with every booking named in
// `also_cancel`. A refusal changes nothing, and a success has to pass the rules.
pub fn lose(
  edit state: State,
  loss: Loss,
  now: Moment = hour(0),
  search_steps: Int = step_limits.rescue,
) -> Outcome {
  var after = copy state
  everyone = state.schedule.bookings.all().keys()
  outcome = cancellation.cancel(edit after.schedule, loss, everyone, now, search_steps)
  expect broken_rule(state, after, now, if loss is :piece(_) { :manager } else { :clerk }) is none
  state = after
  outcome
}

// Each leg of the booking's runs, as the hour that it leaves, its road and its train.
pub fn legs(state: State, id: Str) -> List<Text> {
  booking = state.schedule.bookings.get(id) else panic("there's no booking {id}")
  booking.run_ids.flat_map(run_id => state.schedule.legs_of(run_id)).map(leg => {
    departs = (leg.departs - hour(0)).seconds() / 3600
    "{departs} {leg.from}>{leg.to} {leg.train.pieces().join(" ")}"
  })
}
