// Books, cancels and changes roads at random, and compares the schedule with replay.tests.
import random
import ./cancellation { Loss, Refused }
import ./departures { Departures }
import ./driving { Step, drive, steps_of }
import ./network { Limit, Road, road_key }
import ./planner { Shortage }
import ./replay {
  Roads, Trip, Wish, are_loads_left_alone, can_fetch, lacks_a_piece, least_minutes, model_cancel,
  replay, trips_of, uncouple,
}
import ./samples { add_piece, broken_rule, depot, highway, hour, kind_of, lose }
import ./schedule { Booking, Leg, Load, Run }
import ./settlement
import ./settling { could_have_gone, given_up, model_job_end, model_settle }
import ./state { State }
import ./train { Trailer, Train }
import ./truck_choice

const depots = 5

// How often a run of steps reached the cases that matter.
data Tally {
  with_empties: Int = 0,
  split: Int = 0,
  stranded: Int = 0,
  changed: Int = 0,
  jobs_finished: Int = 0,
  circles: Int = 0,
  searches_cut: Int = 0,
  roads_refused: Int = 0,
  short_trains: Int = 0,
  loads_borrowed: Int = 0,
  drives_back: Int = 0,
  trains_passed: Int = 0,
  trucks_chosen: Int = 0,
  chosen_under_way: Int = 0,
  later_runs_taken: Int = 0,
}

type World {
  state: State,
  rng: random.Rng,
  roads: Roads = Map(),
  now: Moment,
  done: List<Step> = [],
  stops: Map<Text, Moment> = Map(),  // when each piece that's out of service finishes its job
  tally: Tally,
}

// A highway, on which each road has its own time and limit. Shortcuts come and go later.
fn World.new(seed: u64, take tally: Tally) -> World {
  var rng = random.new(seed), fleet = List.filled(depots, Text())
  for (letter, count) in [("K", 8), ("T", 15), ("D", 10)] {
    for i in 0..count { fleet[rng.below(depots)].add(" {letter}{i}") }
  }

  state = highway(List.filled(depots - 1, 1), fleet.map(codes => codes[..]))
  var world = World { state, rng, now: hour(0), tally }
  for i in 1..depots { world.put_road(depot(i - 1), depot(i)) }
  world
}

fn World.two_depots(edit self) -> (Text, Text) {
  from = @rng.below(depots)
  (depot(from), depot((from + 1 + @rng.below(depots - 1)) % depots))
}

fn World.audit(self) {
  trips = trips_of(@state)
  expect replay(@state, trips).misses.is_empty() and are_loads_left_alone(@state, trips)
  expect given_up(trips, @stops).is_empty()
  for trip in trips {
    if trip.departs <= @now { continue }
    expect @roads.get((trip.from, trip.to)) is some(road) and trip.towed.size <= road.max_trailers
  }

  for (id, booking) in @state.schedule.bookings.all().to_list() {
    own = trips.filter(trip => trip.booking == id)
    arriving = own.filter(trip => trip.to == booking.load.to)
    delivered = arriving.sum(trip => trip.towed.count(towed => towed.empty_for is none))
    if booking.is_canceled {
      expect own.is_empty()
    } else {
      expect own[0].from == booking.load.from and own[0].departs == booking.load.departs
      expect delivered == booking.load.trailers and not arriving.is_empty()
    }
  }
}

// The lists can be followed, and still say what drivers have already done.
fn World.audit_coupling_lists(edit self) {
  steps = steps_of(@state)
  drive(@state, steps)
  expect steps.first_items(@done.size) == @done
  @done = steps.filter(step => step.at <= @now)
}

// ## Roads

// How many trailers each train has that has yet to drive the road.
fn World.upcoming_sizes(self, from: Text, to: Text) -> List<Int> {
  trips_of(@state).filter_map(trip => {
    is_on_road = (trip.from, trip.to) == (from, to) or (trip.from, trip.to) == (to, from)
    if is_on_road and trip.departs > @now { trip.towed.size } else { none }
  })
}

fn World.put_road(edit self, from: Text, to: Text) {
  road = Road { minutes: 30 * (1 + @rng.below(4)), max_trailers: 1 + @rng.below(4) }
  var after = copy @state
  too_long = after.schedule.apply_limit(road_key(from, to), road.max_trailers, @now)
  after.network.roads.put(road_key(from, to), road)
  expect too_long.size == @upcoming_sizes(from, to).count(size => size > road.max_trailers)
  expect (broken_rule(@state, after, @now) is none) == too_long.is_empty()
  if not too_long.is_empty() {
    @tally.roads_refused += 1
    return
  }

  expect trips_of(after) == trips_of(@state)
  for ends in [(from, to), (to, from)] { @roads[ends] = road }
  @state = after
}

fn World.close_road(edit self, from: Text, to: Text) {
  var after = copy @state
  after.network.roads.remove(road_key(from, to))
  is_unused = @upcoming_sizes(from, to).is_empty()
  expect (broken_rule(@state, after, @now) is none) == is_unused
  if not is_unused { return }

  for ends in [(from, to), (to, from)] { _ = @roads.swap_remove(ends) }
  @state = after
}

// ## Canceling

fn World.refusal_of(self, loss: Loss, agreed: [Text]) -> Refused? {
  var discarded = copy @state.schedule
  _ = cancellation.cancel(edit discarded, loss, agreed, @now) catch refused { return refused }
  none
}

fn World.open_bookings(self) -> List<Text> {
  @state.schedule.bookings.all().to_list().filter_map(((id, booking)) => {
    if not booking.is_canceled and booking.load.departs > @now { id } else { none }
  })
}

fn World.cancel(edit self) {
  open = @open_bookings()
  id = @rng.choice(open) else return
  without_spares = model_cancel(@state, id, @now)
  stranded = @refusal_of(:booking(id), [])?.stranded else []
  if without_spares is some((expected, _)) { expect stranded == expected }

  before = copy @state
  if not @try_loss(:booking(id), [id], before) { return }
  left = trips_of(@state)
  if without_spares is some((_, expected)) { expect left == expected }
  expect stranded.all(other => lacks_a_piece(before, other, left))

  // Canceling any other later booking as well is one too many.
  for other in open {
    if other <= id or stranded.has(other) { continue }
    var too_many = copy @state
    _ = cancellation.cancel(edit too_many.schedule, :booking(other), [], @now) catch _ { continue }
    expect broken_rule(before, too_many, @now, :clerk) is not none

    // Nor can it pass for stranded, if its pieces or others are left spare.
    if not could_have_gone(before, too_many, other) { continue }
    _ = too_many.schedule.bookings.update(other, booking => booking.is_stranded = true)
    expect broken_rule(before, too_many, @now, :clerk) is not none
  }
}

// Takes a piece out of service, or puts one back.
fn World.repair(edit self) {
  codes = @state.schedule.pieces.all().keys()
  code = @rng.choice(codes) else panic("there's a fleet")
  var toggled = copy @state
  _ = toggled.schedule.pieces.update(code, piece => piece.is_in_service = not piece.is_in_service)
  if @stops.swap_remove(code) is not none {
    expect broken_rule(@state, toggled, @now) is none
    @state = toggled
    return
  }

  stop = model_job_end(@state, code, @now)
  @stops[code] = stop
  job = trips_of(@state).filter(trip => {
    @now < trip.departs < stop
      and trip.users().has((code, trip.booking))
      and trip.empty_with(code) is none
  })

  if not @try_loss(:piece(code), [], toggled) {
    _ = @stops.swap_remove(code)
  } else if job.last() is some(trip) {
    expect @state.schedule.final_place(code).since >= trip.arrives
    @tally.jobs_finished += 1
  }
}

// Returns whether it went ahead. The model starts from `start`, without the bookings in `gone`.
fn World.try_loss(edit self, loss: Loss, gone: [Text], start: State) -> Bool {
  stranded = @refusal_of(loss, [])?.stranded else []
  is_any_under_way = stranded.any(other => @state.schedule.booking(other).load.departs <= @now)
  refused = Refused { stranded, is_any_under_way }
  if not stranded.is_empty() { expect @refusal_of(loss, stranded[1..]) == refused }
  if is_any_under_way {
    expect @refusal_of(loss, stranded) == refused
    return false
  }

  var after = copy @state
  outcome = cancellation.cancel(edit after.schedule, loss, stranded, @now)
  left = trips_of(after)
  expect outcome.stranded == stranded

  // None could have been kept.
  for kept in stranded {
    expect model_settle(start, gone + stranded.filter(it => it != kept), @stops, @now) is none
  }

  // Where bookings hang on one another in a circle, there's no one answer to compare with the
  // model's.
  settled = settlement.settle(@state.schedule, loss, @now)
  if not settled.is_search_complete { @tally.searches_cut += 1 }
  if settled.went_in_circles {
    @tally.circles += 1
  } else if model_settle(start, gone + stranded, @stops, @now) is some(model) {
    expect left == model.trips
    expect outcome.changed == model.changed
    @tally.changed += outcome.changed.size
  }

  @check_simple_rule(loss)
  expect broken_rule(@state, after, @now, if loss is :piece(_) { :manager } else { :clerk }) is none
  expect not stranded.any(other => could_have_gone(@state, after, other))
  for (other, booking) in @state.schedule.bookings.all().to_list() {
    if gone.has(other) or stranded.has(other) { continue }
    kept = after.schedule.booking(other)
    trailers = if outcome.changed.has(other) { kept.trailers } else { booking.trailers }
    expect kept == Booking { ..booking, trailers }
  }

  @tally.stranded += stranded.size
  @state = after
  true
}

// The rules hold even if the search is cut short.
fn World.check_simple_rule(self, loss: Loss) {
  for steps in [0, 1_000] {
    var after = copy @state
    outcome = lose(edit after, loss, @now, steps) catch _ { continue }
    expect not outcome.stranded.any(other => could_have_gone(@state, after, other))
  }
}

// ## Booking

fn World.any_load(edit self) -> Load {
  (from, to) = @two_depots()
  departs = @now + 30m * (1 + @rng.below(24))
  Load { customer: "Someone", from, to, departs, trailers: @rng.below(5) }
}

fn World.book(edit self, id: Text, load: Load) {
  Load { from, to, .. } = load
  found = @state.network.quickest_route(from, to)
  expect found.map(hops => hops.sum(hop => hop.road.minutes)) == least_minutes(@roads, from, to)
  route = found else return

  var after = copy @state
  booking = planner.book(edit after.schedule, id, load, route, @now) catch Shortage(shortage) {
    return @check_shortage(after, id, load, route[0].road.max_trailers, shortage)
  }

  expect broken_rule(@state, after, @now, :clerk) is none
  @check_others(after, id)
  trips = trips_of(after)
  own = trips.filter(trip => trip.booking == id)
  for trip in own {
    expect @roads.get((trip.from, trip.to)) is some(road)
      and trip.arrives == trip.departs + 1m * road.minutes
  }

  for trailer in booking.trailers {
    driven = own.filter(trip => trip.loaded().has(trailer)).map(trip => (trip.from, trip.to))
    expect driven == route.map(hop => (hop.from, hop.to))
  }

  leaving = Departures(after, trips, id, load)
  leaving.check_drives_back()
  leaving.check_waits()
  leaving.check_order()
  @tally.drives_back += leaving.all.count(train => train.has_driven_back)
  @tally.trains_passed += leaving.count_passed()

  @check_empties(trips, id, load, booking.trailers)
  if after.schedule.legs.count_by(it => it.fetches_for, id) > 0 {
    @tally.with_empties += 1
  } else {
    @check_short_trains(own, id, leaving)
  }

  if booking.run_ids.size > 1 { @tally.split += 1 }
  @state = after
}

// A load is only refused for a piece that its first depot lacks, and that can't be fetched.
// `given_up` has the empty trailers that had been added by then.
fn World.check_shortage(
  self,
  given_up: State,
  id: Text,
  load: Load,
  limit: Int,
  shortage: Shortage,
) {
  Shortage { kind, depot: short_at, needed_at } = shortage
  expect short_at == load.from
    and (needed_at == load.departs or (kind == :dolly and needed_at > load.departs))

  trips = trips_of(given_up)
  needed = match kind {
    :truck => 1
    :trailer => load.trailers
    :dolly => min(load.trailers, limit) - 1
  }

  expect replay(given_up, trips).spare(kind, short_at, needed_at).size < needed

  // A depot that has the pieces is all that a load needs.
  before = replay(@state, trips_of(@state))
  expect before.spare(:truck, load.from, load.departs).is_empty()
    or before.spare(:trailer, load.from, load.departs).size < load.trailers
    or before.spare(:dolly, load.from, load.departs).size < load.trailers - 1
  if kind == :truck { return }

  taken = trips.filter(trip => trip.booking == id).flat_map(trip => trip.loaded())
  wish = Wish { booking: id, kind, depot: short_at, by: needed_at, taken }
  expect not can_fetch(given_up, @roads, wish, @now)
}

// All that a new booking does to the others is to add empty trailers to trains that haven't left.
fn World.check_others(self, after: State, id: Text) {
  var others = trips_of(after).filter(trip => trip.booking != id)
  for edit trip in others {
    if trip.departs > @now { uncouple(edit trip, towed => towed.empty_for == id) }
  }

  expect others == trips_of(@state)
  expect after.schedule.runs.all().to_list().filter(((_, run)) => run.booking != id)
    == @state.schedule.runs.all().to_list()
  expect after.schedule.bookings.all().to_list().filter(((other, _)) => other != id)
    == @state.schedule.bookings.all().to_list()
}

// Just the trailers that the depot lacks are fetched, and no empty rides for nothing.
fn World.check_empties(self, trips: [Trip], id: Text, load: Load, trailers: [Text]) {
  spare = replay(@state, trips_of(@state)).spare(:trailer, load.from, load.departs)
  expect trailers.count(trailer => spare.has(trailer)) == min(spare.size, load.trailers)

  // Each empty goes on for this booking, or else holds a dolly that does.
  for trip in trips {
    later = trips.filter(other => other.departs >= trip.arrives)
    for i, empty in trip.towed {
      if empty.empty_for != id { continue }
      dolly = if i == 0 { trip.towed.get(1)?.dolly } else { empty.dolly }
      expect later.any(other => other.users()
        .any(((piece, user)) => { user == id and (piece == empty.trailer or piece == dolly) }))
    }
  }
}

// Where a load's train is made up shorter than it could be, no dolly was spare or could be fetched
// by the time that the full train could have left.
fn World.check_short_trains(edit self, own: [Trip], id: Text, leaving: Departures) {
  taken = own.flat_map(trip => trip.users()).map(((piece, _)) => piece)
  for position, train in leaving.all {
    trip = train.trip
    limit = @roads.get((trip.from, trip.to))?.max_trailers else panic("it has just been booked")
    full = leaving.still_to_go(position).first_items(limit)
    is_short = trip.towed.size < full.size
    is_carrying_on = own.any(other => other.arrives == trip.departs and other.towed == trip.towed)
    if not is_short or is_carrying_on { continue }

    @tally.short_trains += 1
    full_at = max(trip.departs, full[full.size - 1])
    spare = replay(@state, trips_of(@state)).spare(:dolly, trip.from, full_at)
    wish = Wish { booking: id, kind: :dolly, depot: trip.from, by: full_at, taken }
    expect spare.all(dolly => taken.has(dolly)) and not can_fetch(@state, @roads, wish, @now)
  }
}

// ## A route with a bug

// Sends a trailer along a road, and perhaps back, at about the end of one of its trips. The rules
// only look next to those legs, but have to give the same verdict as a replay of them all.
fn World.tamper(edit self) {
  trips = trips_of(@state)
  near = @rng.choice(trips) else return
  trailer = @rng.choice(near.towed)?.trailer else return
  (at, moment) = if @rng.below(2) == 0 {
    (near.to, near.arrives)
  } else {
    (near.from, near.departs)
  }

  roads_out = @roads.filter_map(((from, to), road) => if from == at { (to, road) } else { none })
  (to, road) = @rng.choice(roads_out) else return
  departs = moment + 10m * (@rng.below(9) - 4)
  if departs <= @now { return }

  var before = copy @state
  add_piece(edit before, "KX", at)
  var after = copy before
  train = Train("KX", [Trailer { code: trailer, cargo: :empty("x") }], [], road.max_trailers)
  var leg = Leg { booking: "x", from: at, to, departs, arrives: departs + 10m, train }
  after.schedule.add_leg("x-1", leg)
  if @rng.below(4) > 0 {
    leg = Leg { ..leg, from: to, to: at, departs: leg.arrives, arrives: leg.arrives + 10m }
    after.schedule.add_leg("x-1", leg)
  }

  load = Load { customer: "Someone", from: at, to: leg.to, departs, trailers: 0 }
  after.schedule.bookings.put("x", Booking {
    load,
    trailers: [],
    arrives: leg.arrives,
    run_ids: ["x-1"],
  })

  broken = broken_rule(before, after, @now)
  if not replay(after, trips_of(after)).misses.is_empty() {
    expect broken == "every piece starts a trip where its previous trip ended"
  } else if not are_loads_left_alone(after, trips_of(after)) {
    expect broken == "every trailer of a load gets to its destination"
    @tally.loads_borrowed += 1
  } else {
    expect broken is none
  }
}

fn run_steps(seed: u64, take tally: Tally) -> Tally {
  var world = World(seed, tally)
  for step in 0..70 {
    (from, to) = world.two_depots()
    match world.rng.below(20) {
      0 | 1 => world.now += 30m * (1 + world.rng.below(6))
      2 | 3 => world.cancel()
      4 | 5 => world.put_road(from, to)
      6 => world.close_road(from, to)
      else => world.book("b{step.zero_pad(2)}", world.any_load())
    }

    world.tamper()
    world.audit()
    world.audit_coupling_lists()
  }

  world.tally
}

test "the schedule agrees with a replay of every trip" (seed: u64) {
  set_time_limit(120s)
  _ = run_steps(seed, Tally {})
}

test "the random steps reach the cases that matter" {
  set_time_limit(120s)
  var tally = Tally {}
  for seed in 0..100 { tally = run_steps(u64(seed), tally) }
  expect tally.with_empties >= 100 and tally.split >= 100 and tally.stranded >= 100
  expect tally.changed >= 50
  expect tally.roads_refused >= 20 and tally.short_trains >= 5 and tally.loads_borrowed >= 20
}

// ## Split loads

fn World.build_road(edit self, from: Text, to: Text, max_trailers: Limit) {
  road = Road { minutes: 30 * (1 + @rng.below(6)), max_trailers }
  @state.network.roads.put(road_key(from, to), road)
  for ends in [(from, to), (to, from)] { @roads[ends] = road }
}

fn World.buy(edit self, at: Text, trucks: Int, trailers: Int, dollies: Int) {
  for (letter, count) in [("K", trucks), ("T", trailers), ("D", dollies)] {
    for i in 0..count { add_piece(edit @state, "{letter}{at}{i}", at) }
  }
}

// A long load comes onto the highway a trailer at a time, from depot Z. Dollies are scarce, and
// other loads leave them and their trucks along its way at odd times.
fn run_split_load(seed: u64, take tally: Tally) -> Tally {
  var world = World(seed, tally)
  for i in world.rng.below(8)..10 { world.state.schedule.pieces.remove("D{i}") }
  world.build_road("A", "B", 2 + world.rng.below(5))
  for step in 0..world.rng.below(12) { world.book("b{step.zero_pad(2)}", world.any_load()) }

  for from in ["W", "X", "Y"] {
    (to, departs) = (depot(world.rng.below(3)), hour(1 + world.rng.below(20)))
    world.build_road(from, to, 2)
    world.buy(from, trucks: 1, trailers: 2, dollies: 1)
    world.book("from {from}", Load { customer: "Someone", from, to, departs, trailers: 2 })
  }

  trailers = 2 + world.rng.below(9)
  world.build_road("Z", "A", 1)
  world.buy("Z", trucks: 1 + world.rng.below(2), trailers: trailers, dollies: 0)
  world.book("split", Load { customer: "Someone", from: "Z", to: "E", departs: hour(1), trailers })
  world.audit()
  world.audit_coupling_lists()
  world.cancel()
  for _ in 0..3 {
    world.now += 1h * world.rng.below(12)
    world.audit_coupling_lists()
    world.repair()
  }

  world.audit()
  world.audit_coupling_lists()
  world.tally
}

test "a long load that's split up agrees with the replay" (seed: u64) {
  set_time_limit(120s)
  _ = run_split_load(seed, Tally {})
}

test "the split loads reach the cases that matter" {
  set_time_limit(120s)
  var tally = Tally {}
  for seed in 0..500 { tally = run_split_load(u64(seed), tally) }
  expect tally.drives_back >= 100 and tally.short_trains >= 100 and tally.trains_passed >= 10
}

// ## Stand-ins

// The bookings are made first, and then lose one booking or piece after another, so that many have
// had stand-ins.
fn run_cancellations(seed: u64, take tally: Tally) -> Tally {
  var world = World(seed, tally)
  for step in 0..60 {
    load = world.any_load()
    world.book("b{step.zero_pad(2)}", Load { ..load, departs: load.departs + 20m * step })
  }

  for step in 0..20 {
    for letter in ["K", "T", "D"] {
      at = depot(world.rng.below(depots))
      if world.rng.below(2) == 0 { add_piece(edit world.state, "{letter}N{step}", at) }
    }

    world.now += 30m * world.rng.below(4)
    world.audit_coupling_lists()
    if world.rng.below(2) == 0 { world.cancel() } else { world.repair() }
    world.book("c{step.zero_pad(2)}", world.any_load())
    world.audit()
  }

  world.audit_coupling_lists()
  world.tally
}

test "one cancellation or repair after another agrees with the replay" (seed: u64) {
  set_time_limit(120s)
  _ = run_cancellations(seed, Tally {})
}

test "bookings that once took a piece back and forth agree with the replay" {
  set_time_limit(120s)
  _ = run_cancellations(each(411, 537, 1103, 1172, 2043, 3183, 7197), Tally {})
}

test "a booking that can only go without its empty trailers agrees with the replay" {
  set_time_limit(120s)
  _ = run_cancellations(237, Tally {})
}

test "the cancellations and repairs reach the cases that matter" {
  set_time_limit(120s)
  var tally = Tally {}
  for seed in 0..50 { tally = run_cancellations(u64(seed), tally) }
  expect tally.changed >= 200 and tally.stranded >= 200 and tally.jobs_finished >= 10
  expect 1 <= tally.circles <= 5 and tally.searches_cut == 0
}

// ## Choosing a truck

// Tries every piece on one run, and keeps one of the choices that go ahead.
fn World.choose_truck(edit self) {
  (runs, trips) = (@state.schedule.runs.all().to_list(), trips_of(@state))
  unfinished = runs.filter(((_, it)) => it.arrives > @now)
  (id, run) = @rng.choice(unfinished) else return
  first = trips.first_where(trip => (trip.truck, trip.departs) == (run.truck, run.departs))
    else panic("a run has a leg")
  spares = replay(@state, trips).spare(:truck, first.from, first.departs)
  (before, kept) = (copy @state, @rng.choice(spares))
  for code in before.schedule.pieces.all().keys() {
    var after = copy before
    truck_choice.choose(edit after.schedule, id, code, @now) catch refused {
      expect refused == refusal_for(run, code, spares, @now)
      expect after.schedule.has_same_bookings(before.schedule)
      continue
    }

    expect refusal_for(run, code, spares, @now) is none
    expect broken_rule(before, after, @now, :clerk) is none
    check_choice(before, after, id, code)
    if code != kept { continue }

    @state = after
    @tally.trucks_chosen += 1
    if before.schedule.booking(run.booking).load.departs <= @now { @tally.chosen_under_way += 1 }
    @tally.later_runs_taken += runs.count(
      ((_, it)) => it.truck == run.truck and it.departs > run.departs
    )
  }
}

fn refusal_for(run: Run, code: Text, spares: [Text], now: Moment) -> truck_choice.Refused? {
  if run.departs <= now { return :already_left }
  if kind_of(code) != :truck { return :not_a_truck }
  if code == run.truck or spares.has(code) { none } else { :not_spare }
}

// The truck has that run and the old one's later trips, and nothing else has changed.
fn check_choice(before: State, after: State, id: Text, truck: Text) {
  Run { truck: old_truck, departs, .. } = before.schedule.run(id)
  expect after.schedule.legs_of(id).all(leg => leg.train.truck == truck)

  var trips = trips_of(before), runs = before.schedule.runs.all().to_list()
  for edit trip in trips {
    if trip.truck == old_truck and trip.departs >= departs { trip.truck = truck }
  }

  for edit row in runs {
    if row.1.truck == old_truck and row.1.departs >= departs { row.1.truck = truck }
  }

  expect trips_of(after) == trips.sorted_by(trip => (trip.departs, trip.truck[..]))
  expect after.schedule.runs.all().to_list() == runs
  expect after.schedule.bookings.all().to_list() == before.schedule.bookings.all().to_list()
}

// Choices come between bookings, cancellations and repairs, so that each meets what the others
// leave.
fn run_choices(seed: u64, take tally: Tally) -> Tally {
  var world = World(seed, tally)
  for step in 0..90 {
    match world.rng.below(16) {
      0 | 1 => world.now += 30m * (1 + world.rng.below(4))
      2 => world.cancel()
      3 => world.repair()
      4 => add_piece(edit world.state, "KN{step}", depot(world.rng.below(depots)))
      5..=9 => world.choose_truck()
      else => world.book("b{step.zero_pad(2)}", world.any_load())
    }

    world.audit()
    world.audit_coupling_lists()
  }

  world.tally
}

test "choosing trucks agrees with the replay" (seed: u64) {
  set_time_limit(120s)
  _ = run_choices(seed, Tally {})
}

test "the choices of trucks reach the cases that matter" {
  set_time_limit(120s)
  var tally = Tally {}
  for seed in 0..100 { tally = run_choices(u64(seed), tally) }
  expect tally.trucks_chosen >= 100 and tally.later_runs_taken >= 50 and tally.chosen_under_way >= 5
}
