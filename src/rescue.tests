// Checks that no booking is stranded for nothing, by trying every other outcome on small schedules.
import random
import ./cancellation { Loss }
import ./piece { Kind }
import ./replay { Trip, trips_of, uncouple, withdraw }
import ./samples { add_piece, book, busy_highway, depot, highway, hour, kind_of, lose }
import ./settlement
import ./settling { model_job_end }
import ./state { State }

// Whether spares can stand in for every piece that these trips lack. No piece makes a trip from its
// time in `stops` on.
fn can_all_go(state: State, trips: [Trip], stops: Map<Text, Moment>) -> Bool {
  fleet = state.schedule.pieces.all().to_list()
  var places = Map.of(fleet, ((code, piece)) => (code, (piece.first_depot, hour(0))))
  var spares = List<(Kind, Text, Moment)>(), needs = List<(Kind, Text, Moment)>()
  var faulty = copy stops
  for trip in trips {
    for (code, _) in trip.users() {
      (at, since) = places.get(code) else panic("it's in the fleet")
      if at != trip.from or (faulty.get(code) is some(stop) and stop <= trip.departs) {
        if faulty.swap_remove(code) is none { spares.push((kind_of(code), at, since)) }
        load = state.schedule.booking(trip.booking).load
        needed_at = if trip.loaded().has(code) { load.departs } else { trip.departs }
        needs.push((kind_of(code), trip.from, needed_at))
      }

      places[code] = (trip.to, trip.arrives)
    }
  }

  for code, (at, since) in places {
    if not faulty.has(code) { spares.push((kind_of(code), at, since)) }
  }

  for (kind, at, needed_at) in needs.sorted_by(need => need.2) {
    i = spares.find_where(it => it.0 == kind and it.1 == at and it.2 <= needed_at) else return false
    _ = spares.remove(i)
  }

  true
}

fn subsets<T: Copy + Owned>(items: [T]) -> List<List<T>> {
  var all: List<List<T>> = [[]]
  for item in items { all += all.map(subset => subset + [item]) }
  all
}

// Whether the bookings other than those in `gone` can all go, with any of their empty trailers.
fn can_go_without(state: State, gone: [Text], stops: Map<Text, Moment>, now: Moment) -> Bool {
  var trips = trips_of(state), empties = List<(Int, Text)>()
  for id in gone { withdraw(edit trips, id, now) }
  for i, trip in trips {
    for towed in trip.towed {
      if towed.empty_for is not none and trip.departs > now { empties.push((i, towed.trailer)) }
    }
  }

  subsets(empties).any(left_off => {
    var shorter = copy trips
    for (i, trailer) in left_off { uncouple(edit shorter[i], towed => towed.trailer == trailer) }
    can_all_go(state, shorter, stops)
  })
}

// A few pieces carry many loads, and more are entered meanwhile, so that some end up idle.
fn small_schedule(edit rng: random.Rng) -> State {
  depots = 2 + rng.below(2)
  var state = highway(List.filled_by(depots - 1, _ => 2 + rng.below(2)), [])
  for i in 0..50 {
    if i < 7 or i >= 47 or rng.below(12) == 0 {
      add_piece(edit state, "{["K", "T", "K", "T", "D", "T"][i % 6]}{i}", depot(rng.below(depots)))
      continue
    }

    from = rng.below(depots)
    (to, id) = ((from + 1 + rng.below(depots - 1)) % depots, i.zero_pad(2))
    if state.schedule.bookings.size() == 9 { continue }
    book(edit state, id, depot(from), depot(to), i / 3 + rng.below(6), rng.below(4)) catch _ {}
  }

  state
}

// Returns how many bookings only the search saves.
fn check_loss(state: State, loss: Loss, now: Moment) -> Int {
  var gone = List<Text>(), stops = Map<Text, Moment>()
  match loss {
    :booking(id) => gone.push(id)
    :piece(code) => stops[code] = model_job_end(state, code, now)
  }

  var after = copy state
  outcome = lose(edit after, loss, now) catch _ { return 0 }
  for fewer in subsets(outcome.stranded) {
    expect fewer == outcome.stranded or not can_go_without(state, gone + fewer, stops, now)
  }

  expect settlement.settle(state.schedule, loss, now).is_search_complete
  settlement.settle(state.schedule, loss, now, search_steps: 0).stranded.size
    - outcome.stranded.size
}

fn check_every_loss(seed: u64) -> Int {
  var rng = random.new(seed)
  state = small_schedule(edit rng)
  now = hour(max(rng.below(12) - 6, 0))
  var losses = state.schedule.pieces.all().keys().map(code => Loss.piece(code))
  for (id, booking) in state.schedule.bookings.all().to_list() {
    if not booking.has_left(now) { losses.push(:booking(id)) }
  }

  var saved = 0
  for loss in losses { saved += check_loss(state, loss, now) }
  saved
}

test "no stranded bookings could go along with all the kept ones" (seed: u64) {
  set_time_limit(120s)
  _ = check_every_loss(seed)
}

test "the small schedules reach bookings that only a search can save" {
  set_time_limit(120s)
  var saved = 0
  for seed in 0..600 { saved += check_every_loss(u64(seed)) }
  expect saved >= 30
}

test "on a busy schedule, the rules hold however soon the search is cut short" {
  set_time_limit(120s)
  state = busy_highway(u64(each(0..4)))
  for id in state.schedule.bookings.all().limit(8).keys() {
    for steps in [0, 20_000, 100_000] {
      var after = copy state
      expect lose(edit after, :booking(id), search_steps: steps) succeeds
    }
  }
}
