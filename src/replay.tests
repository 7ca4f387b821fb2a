// A slow model of the schedule, which replays every trip from the start. It's written from the spec
// and the notes, and calls nothing that it checks.
import ./network { Road }
import ./piece { Kind }
import ./samples { hour, kind_of }
import ./state { State }

// Each road is here twice, once from each end.
pub type Roads = Map<(Text, Text), Road>

// A trailer, the dolly in front of it, and the booking that it's fetched for if it's empty.
pub data Towed { trailer: Text, dolly: Text?, empty_for: Text? }

pub data Trip {
  booking: Text,
  from: Text,
  to: Text,
  departs: Moment,
  arrives: Moment,
  truck: Text,
  towed: List<Towed>,
}

pub fn trips_of(state: State) -> List<Trip> {
  trips = state.schedule.legs.all().values().map(leg => {
    train = leg.train
    expect train.dollies.size == max(train.trailers.size - 1, 0)
    towed = List.filled_by(train.trailers.size, i => Towed {
      trailer: train.trailers[i].code,
      dolly: train.dollies.get(i - 1),
      empty_for: if train.trailers[i].cargo is :empty(id) { id } else { none },
    })

    Trip {
      booking: leg.booking,
      from: leg.from,
      to: leg.to,
      departs: leg.departs,
      arrives: leg.arrives,
      truck: train.truck,
      towed,
    }
  })

  trips.sorted_by(trip => (trip.departs, trip.truck[..]))
}

// Each piece from front to back, with the booking that it travels for.
pub fn Trip.users(self) -> List<(Text, Text)> {
  var users: List<(Text, Text)> = [(@truck, @booking)]
  for towed in @towed {
    user = towed.empty_for else @booking
    if towed.dolly is some(dolly) { users.push((dolly, user)) }
    users.push((towed.trailer, user))
  }

  users
}

// A piece that wasn't there for `trips[trip]`.
pub data Miss is Ordered { user: Text, departs: Moment, position: Int, piece: Text, trip: Int }

// Where each piece that's in service is last left, and when.
pub data Replay { places: Map<Text, (Text, Moment)>, misses: List<Miss> }

pub fn replay(state: State, trips: [Trip]) -> Replay {
  fleet = state.schedule.pieces.all().to_list()
  var places = Map.of(fleet, ((code, piece)) => (code, (piece.first_depot, hour(0))))
  var misses = List<Miss>()
  for i, trip in trips {
    for position, (piece, user) in trip.users() {
      (at, since) = places.get(piece) else panic("it's in the fleet")
      if at != trip.from or since > trip.departs {
        misses.push(Miss { user, departs: trip.departs, position, piece, trip: i })
      }

      places[piece] = (trip.to, trip.arrives)
    }
  }

  for (code, piece) in fleet {
    if not piece.is_in_service { _ = places.swap_remove(code) }
  }

  Replay { places, misses }
}

// The pieces of this kind that will have finished all their trips at the depot by then.
pub fn Replay.spare(self, kind: Kind, depot: Text, moment: Moment) -> List<Text> {
  @places.filter_map((code, (at, since)) => {
    if kind_of(code) == kind and at == depot and since <= moment { code } else { none }
  })
}

pub fn uncouple(edit trip: Trip, should_go: fn(Towed) -> Bool) {
  trip.towed.retain(towed => not should_go(towed))
  if not trip.towed.is_empty() { trip.towed[0].dolly = none }
}

pub fn withdraw(edit trips: List<Trip>, id: Text, now: Moment) {
  trips.retain(trip => trip.booking != id or trip.departs <= now)
  for edit trip in trips {
    if trip.departs > now { uncouple(edit trip, towed => towed.empty_for == id) }
  }
}

// The empty trailer that this piece is, or that it's the dolly of.
pub fn Trip.empty_with(self, piece: Text) -> Text? {
  towed = try @towed.first_where(it => it.trailer == piece or it.dolly == piece)
  if towed.empty_for is none { none } else { towed.trailer }
}

// Returns the stranded bookings, and the trips that are left, where no spare can stand in. Earlier
// bookings are settled first. It's none if there's a spare, or an empty that might stay behind as
// one, or if a booking counts on a later one.
pub fn model_cancel(state: State, id: Text, now: Moment) -> (List<Text>, List<Trip>)? {
  var trips = trips_of(state), stranded = List<Text>(), wanted = List<(Miss, Text)>()
  withdraw(edit trips, id, now)
  loop {
    replayed = replay(state, trips)
    next = replayed.misses.min()
    if next is some(miss) { wanted.push((miss, trips[miss.trip].from)) }
    for (miss, depot) in wanted {
      if not replayed.spare(kind_of(miss.piece), depot, miss.departs).is_empty() { return none }
    }

    Miss { user, piece, trip: i, .. } = next else {
      could_stay = wanted.any(((miss, depot)) => hauls_away(trips, kind_of(miss.piece), depot, now))
      return if could_stay and not stranded.is_empty() { none } else { (stranded, trips) }
    }

    if wanted.any(((miss, _)) => miss.user > user) { return none }
    if trips[i].empty_with(piece) is some(trailer) {
      uncouple(edit trips[i], towed => towed.trailer == trailer)
    } else {
      stranded.push(user)
      withdraw(edit trips, user, now)
    }
  }
}

// Whether a piece of this kind is yet to leave the depot as an empty trailer, or under one.
fn hauls_away(trips: [Trip], kind: Kind, depot: Text, now: Moment) -> Bool {
  trips.any(trip => {
    trip.from == depot
      and trip.departs > now
      and trip.users()
        .any(((piece, _)) => kind_of(piece) == kind and trip.empty_with(piece) is not none)
  })
}

// Whether the booking's own trains would lack a piece, if it were put back among `left`. Unlike
// `model_cancel`, this takes nothing in any order.
pub fn lacks_a_piece(state: State, id: Text, left: [Trip]) -> Bool {
  var own = trips_of(state).filter(trip => trip.booking == id)
  for edit trip in own { uncouple(edit trip, towed => towed.empty_for is not none) }
  trips = (own + left).sorted_by(trip => trip.departs)

  // It also lacks one that now stands in for another, or that isn't there in time to be loaded.
  (booking, as_booked) = (state.schedule.booking(id), trips_of(state))
  replay(state, trips).misses.any(miss => miss.user == id or not as_booked.has(trips[miss.trip]))
    or left.any(trip => {
      trip.arrives > booking.load.departs and trip.towed.any(towed => {
        own.any(later => later.departs > trip.departs and later.loaded().has(towed.trailer))
      })
    })
}

// The least driving time from one depot to another, in minutes.
pub fn least_minutes(roads: Roads, from: Text, to: Text) -> Int? {
  var least = Map.of_pairs([(from, 0)])
  for _ in 0..roads.size {
    for (start, end), road in roads {
      minutes = (least.get(start) else continue) + road.minutes
      least[end] = min(least.get(end) else minutes, minutes)
    }
  }

  least.get(to)
}

// A booking's wish for one more piece, where it can't have any of those in `taken`.
pub data Wish { booking: Text, kind: Kind, depot: Text, by: Moment, taken: List<Text> }

// Empty trailers, and their dollies, that could be brought to a depot.
data Brought { depot: Text, since: Moment, trailers: Int, dollies: Int }

// Whether empty trailers could bring that piece. This goes forward through every trip, and puts on
// each all that could be there for it.
pub fn can_fetch(state: State, roads: Roads, wish: Wish, now: Moment) -> Bool {
  trips = trips_of(state)
  replayed = replay(state, trips)
  var possible = List<Brought>()
  for trip in trips {
    if trip.departs <= now or trip.arrives > wish.by or trip.from == wish.depot { continue }
    spare = [Kind.trailer, Kind.dolly].map(kind => {
      replayed.spare(kind, trip.from, trip.departs).count(code => not wish.taken.has(code))
    })

    waiting = possible.filter(other => other.depot == trip.from and other.since <= trip.departs)
    at_hand = [(0, 0)] + waiting.map(other => (other.trailers, other.dollies))
    for trailers in 1..=2 {
      dollies = trip.towed.size + trailers - 1 - max(trip.towed.size - 1, 0)
      are_there = at_hand.any(((with_trailers, with_dollies)) => {
        max(with_trailers, spare[0]) >= trailers and max(with_dollies, spare[1]) >= dollies
      })

      if dollies <= 1 and are_there and has_room(trip, roads, wish.booking, trailers) {
        possible.push(Brought { depot: trip.to, since: trip.arrives, trailers, dollies })
      }
    }
  }

  possible.any(it => it.depot == wish.depot and (wish.kind == :trailer or it.dollies > 0))
}

fn has_room(trip: Trip, roads: Roads, booking: Text, trailers: Int) -> Bool {
  road = roads.get((trip.from, trip.to)) else panic("a road that's to be driven is open")
  trip.towed.size + trailers <= road.max_trailers
    and (trip.towed.first()?.empty_for else booking) == booking
}

pub fn Trip.loaded(self) -> List<Text> {
  @towed.filter(towed => towed.empty_for is none).map(towed => towed.trailer)
}

// Whether each load's trailers are at its depot in time, and do nothing else until they're
// delivered.
pub fn are_loads_left_alone(state: State, trips: [Trip]) -> Bool {
  state.schedule.bookings.all().to_list().all(((id, booking)) => {
    booking.trailers.all(trailer => {
      made = trips.filter(trip => trip.towed.any(towed => towed.trailer == trailer))
      last =
        made.last_where(trip => trip.booking == id and trip.loaded().has(trailer)) else return false
      last.to == booking.load.to and made.all(trip => {
        is_meanwhile = trip.arrives > booking.load.departs and trip.departs <= last.departs
        not is_meanwhile or (trip.booking == id and trip.loaded().has(trailer))
      })
    })
  })
}
