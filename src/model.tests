// Books and cancels at random, and compares the schedule with a slow model that replays every trip
// from the start. The model is written from the spec, and calls nothing that it checks.
import random
import ./cancellation { Refused }
import ./network { Limit }
import ./planner { Shortage }
import ./samples { broken_rule, depot, highway, hour, kind_of }
import ./state { State }

// A trailer, the dolly in front of it, and the booking that it's fetched for if it's empty.
data Towed { trailer: Text, dolly: Text?, empty_for: Text? }

data Trip {
  booking: Text,
  from: Text,
  to: Text,
  departs: Moment,
  arrives: Moment,
  truck: Text,
  towed: List<Towed>,
}

fn trips_of(state: State) -> List<Trip> {
  trips = state.schedule.legs.all().values().map(leg => {
    train = leg.train
    expect train.dollies.size == max(train.trailers.size - 1, 0)
    towed = List.filled_by(train.trailers.size, i => Towed {
      trailer: train.trailers[i].code,
      dolly: train.dollies.get(i - 1),
      empty_for: if train.trailers[i].cargo is :empty(id) { id } else { none },
    })

    Trip {
      booking: leg.booking,
      from: leg.from,
      to: leg.to,
      departs: leg.departs,
      arrives: leg.arrives,
      truck: train.truck,
      towed,
    }
  })

  trips.sorted_by(trip => (trip.departs, trip.truck[..]))
}

// Each piece from front to back, with the booking that it travels for.
fn Trip.users(self) -> List<(Text, Text)> {
  var users: List<(Text, Text)> = [(@truck, @booking)]
  for towed in @towed {
    user = towed.empty_for else @booking
    if towed.dolly is some(dolly) { users.push((dolly, user)) }
    users.push((towed.trailer, user))
  }

  users
}

// A piece that wasn't there for `trips[trip]`.
data Miss is Ordered { user: Text, departs: Moment, position: Int, piece: Text, trip: Int }

// Where each piece is last left, and when.
data Replay { places: Map<Text, (Text, Moment)>, misses: List<Miss> }

fn replay(state: State, trips: [Trip]) -> Replay {
  fleet = state.schedule.pieces.all().to_list()
  var places = Map.of(fleet, ((code, piece)) => (code, (piece.first_depot, hour(0))))
  var misses = List<Miss>()
  for i, trip in trips {
    for position, (piece, user) in trip.users() {
      (at, since) = places.get(piece) else panic("it's in the fleet")
      if at != trip.from or since > trip.departs {
        misses.push(Miss { user, departs: trip.departs, position, piece, trip: i })
      }

      places[piece] = (trip.to, trip.arrives)
    }
  }

  Replay { places, misses }
}

fn audit(state: State, limits: [Limit]) {
  trips = trips_of(state)
  expect replay(state, trips).misses.is_empty()
  for trip in trips {
    (from, to) = (Int(trip.from[0]) - 65, Int(trip.to[0]) - 65)
    expect (from - to).abs() == 1 and trip.towed.size <= limits[min(from, to)]
  }

  for (id, booking) in state.schedule.bookings.all().to_list() {
    own = trips.filter(trip => trip.booking == id)
    arriving = own.filter(trip => trip.to == booking.load.to)
    delivered = arriving.sum(trip => trip.towed.count(towed => towed.empty_for is none))
    if booking.is_canceled {
      expect own.is_empty()
    } else {
      expect own[0].from == booking.load.from and own[0].departs == booking.load.departs
      expect delivered == booking.load.trailers and not arriving.is_empty()
    }
  }
}

fn uncouple(edit trip: Trip, should_go: fn(Towed) -> Bool) {
  trip.towed.retain(towed => not should_go(towed))
  if not trip.towed.is_empty() { trip.towed[0].dolly = none }
}

fn withdraw(edit trips: List<Trip>, id: Text, now: Moment) {
  trips.retain(trip => trip.booking != id or trip.departs <= now)
  for edit trip in trips {
    if trip.departs > now { uncouple(edit trip, towed => towed.empty_for == id) }
  }
}

// Returns the stranded bookings, and the trips that are left. Earlier bookings are settled first.
fn model_cancel(state: State, id: Text, now: Moment) -> (List<Text>, List<Trip>) {
  var trips = trips_of(state), stranded = List<Text>()
  withdraw(edit trips, id, now)
  while replay(state, trips).misses.min() is some(Miss { piece, trip: i, .. }) {
    missing = trips[i].towed.first_where(towed => towed.trailer == piece or towed.dolly == piece)
    if missing?.empty_for is not none {
      uncouple(edit trips[i], towed => towed.trailer == piece or towed.dolly == piece)
    } else {
      stranded.push(trips[i].booking)
      withdraw(edit trips, stranded[stranded.size - 1], now)
    }
  }

  (stranded, trips)
}

// Whether the booking's own trains would lack a piece, if it were put back among `left`. Unlike
// `model_cancel`, this takes nothing in any order.
fn lacks_a_piece(state: State, id: Text, left: [Trip]) -> Bool {
  var own = trips_of(state).filter(trip => trip.booking == id)
  for edit trip in own { uncouple(edit trip, towed => towed.empty_for is not none) }
  replay(state, (own + left).sorted_by(trip => trip.departs)).misses.any(miss => miss.user == id)
}

// How often a run of steps reached the cases that matter.
data Tally { booked: Int = 0, with_empties: Int = 0, split: Int = 0, stranded: Int = 0 }

fn refusal_of(state: State, id: Text, agreed: [Text], now: Moment) -> Refused? {
  var discarded = copy state.schedule
  _ = cancellation.cancel(edit discarded, id, agreed, now) catch refused { return refused }
  none
}

fn try_cancel(edit state: State, id: Text, now: Moment, edit tally: Tally) {
  (stranded, left) = model_cancel(state, id, now)
  is_any_under_way = stranded.any(other => state.schedule.booking(other).load.departs <= now)
  refused = Refused { stranded, is_any_under_way }
  if not stranded.is_empty() { expect refusal_of(state, id, stranded[1..], now) == refused }
  if is_any_under_way {
    expect refusal_of(state, id, stranded, now) == refused
    return
  }

  var after = copy state
  expect cancellation.cancel(edit after.schedule, id, stranded, now) == stranded
  expect trips_of(after) == left
  expect broken_rule(state, after, now, :clerk) is none
  expect stranded.all(other => lacks_a_piece(state, other, trips_of(after)))
  for (other, booking) in state.schedule.bookings.all().to_list() {
    if other != id and not stranded.has(other) { expect after.schedule.booking(other) == booking }
  }

  // Canceling any other later booking as well is one too many.
  for (other, booking) in after.schedule.bookings.all().to_list() {
    if other < id or booking.is_canceled or booking.load.departs <= now { continue }
    var too_many = copy after
    _ = cancellation.cancel(edit too_many.schedule, other, [], now) catch _ { continue }
    expect broken_rule(state, too_many, now, :clerk) is not none
  }

  tally.stranded += stranded.size
  state = after
}

fn try_book(
  edit state: State,
  id: Text,
  edit rng: random.Rng,
  limits: [Limit],
  now: Int,
  edit tally: Tally,
) {
  from = rng.below(limits.size + 1)
  to = (from + 1 + rng.below(limits.size)) % (limits.size + 1)
  (departs, trailers) = (now + 1 + rng.below(12), rng.below(5))
  samples.book(
    edit state,
    id,
    depot(from),
    depot(to),
    departs,
    trailers,
    hour(now),
  ) catch Shortage(_) {
    // A depot that has the pieces is all that a load needs.
    places = replay(state, trips_of(state)).places
    spare = places.filter_map((code, (at, since)) => {
      if at == depot(from) and since <= hour(departs) { kind_of(code) } else { none }
    })

    has_pieces = spare.has(:truck)
      and spare.count(kind => kind == :trailer) >= trailers
      and spare.count(kind => kind == :dolly) >= trailers - 1
    expect not has_pieces
    return
  }

  tally.booked += 1
  if state.schedule.legs.count_by(it => it.fetches_for, id) > 0 { tally.with_empties += 1 }
  if state.schedule.booking(id).run_ids.size > 1 { tally.split += 1 }
}

fn run_steps(seed: u64, edit tally: Tally) {
  var rng = random.new(seed), now = 0
  limits = List<Limit>.filled_by(3, _ => 1 + rng.below(4))
  var fleet = List.filled(4, Text())
  for (letter, count) in [("K", 6), ("T", 12), ("D", 8)] {
    for i in 0..count { fleet[rng.below(4)].add(" {letter}{i}") }
  }

  var state = highway(limits, fleet.map(codes => codes[..]))
  for step in 0..50 {
    match rng.below(8) {
      0 => now += 1 + rng.below(3)
      1 => {
        open = state.schedule.bookings.all().to_list().filter(((_, booking)) => {
          not booking.is_canceled and booking.load.departs > hour(now)
        })

        if rng.choice(open) is some((id, _)) { try_cancel(edit state, id, hour(now), edit tally) }
      }
      else => try_book(edit state, "b{step.zero_pad(2)}", edit rng, limits, now, edit tally)
    }

    audit(state, limits)
  }
}

test "the schedule agrees with a replay of every trip" (seed: u64) {
  set_time_limit(120s)
  var tally = Tally {}
  run_steps(seed, edit tally)
}

test "the random steps reach empty trailers, split loads and stranded bookings" {
  set_time_limit(120s)
  var tally = Tally {}
  for seed in 0..20 { run_steps(u64(seed), edit tally) }
  expect tally.with_empties >= 20 and tally.split >= 20 and tally.stranded >= 20
}
