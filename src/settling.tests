// A slow model of the rules for stand-ins in NOTES.md. It goes once through the missing pieces, and
// replays every trip after each step.
import ./driving { steps_of }
import ./piece { Kind }
import ./replay { Miss, Replay, Trip, replay, trips_of, uncouple, withdraw }
import ./samples { kind_of }
import ./state { State }

pub data Settled { trips: List<Trip>, changed: List<Text> }

// What's left without the bookings in `gone`, and with no piece making a trip from its time in
// `stops` on. It's none if another would be stranded, or if the order of the steps matters, as when
// one frees a piece where an earlier one looked for a spare.
pub fn model_settle(state: State, gone: [Text], stops: Map<Text, Moment>, now: Moment) -> Settled? {
  var trips = trips_of(state), searched = Set<(Kind, Text)>()
  for id in gone { withdraw(edit trips, id, now) }

  var as_booked = copy trips
  loop {
    var before = replay(state, trips)
    before.misses += given_up(trips, stops)
    miss = before.misses.min() else break
    (kind, depot) = (kind_of(miss.piece), trips[miss.trip].from)
    if before.misses.any(other => is_tied(trips, miss, other)) { return none }

    searched.add((kind, depot))
    if choose(before, kind, depot, needed_at(state, trips[miss.trip], miss.piece)) is some(spare) {
      for edit trip in trips[miss.trip..] { swap_piece(edit trip, miss.piece, spare) }
      _ = before.places.swap_remove(spare)
    } else {
      trailer = try trips[miss.trip].empty_with(miss.piece)
      uncouple(edit trips[miss.trip], towed => towed.trailer == trailer)
      booked = as_booked[miss.trip].towed[miss.position / 2]
      uncouple(edit as_booked[miss.trip], towed => towed == booked)
    }

    if stock(replay(state, trips), searched) != stock(before, searched) { return none }
  }

  changed = Set.of(trips.filter(trip => not as_booked.has(trip)).map(trip => trip.booking))
  in_order = changed.keys().sorted().sorted_by(id => state.schedule.booking(id).load.departs)
  Settled { trips: trips.sorted_by(trip => (trip.departs, trip.truck[..])), changed: in_order }
}

pub fn given_up(trips: [Trip], stops: Map<Text, Moment>) -> List<Miss> {
  var misses = List<Miss>()
  for i, trip in trips {
    for position, (piece, user) in trip.users() {
      if stops.get(piece) is not some(stop) or trip.departs < stop { continue }
      misses.push(Miss { user, departs: trip.departs, position, piece, trip: i })
    }
  }

  misses
}

// When the piece finishes the job that it has set out on, going by what its driver is told.
pub fn model_job_end(state: State, code: Text, now: Moment) -> Moment {
  trips = trips_of(state).filter(trip => trip.users().any(((piece, _)) => piece == code))
  begun = trips.last_where(trip => trip.departs <= now) else return now
  ends = if begun.truck == code {
    runs = state.schedule.runs.all().values()
    runs.filter(run => run.truck == code and run.departs <= now).map(run => run.arrives).max()
  } else if begun.loaded().has(code) {
    trips.last_where(trip => trip.booking == begun.booking and trip.loaded().has(code))?.arrives
  } else {
    drops = steps_of(state).filter(step => not step.is_leaving and step.pieces.has(code))
    drops.first_where(step => step.at > begun.departs)?.at
  }

  ends else panic("every job ends")
}

// NOTES.md doesn't say which of a booking's trains chooses first, if they leave together.
fn is_tied(trips: [Trip], miss: Miss, other: Miss) -> Bool {
  other.trip != miss.trip
    and (other.user, other.departs) == (miss.user, miss.departs)
    and trips[other.trip].from == trips[miss.trip].from
}

fn choose(replayed: Replay, kind: Kind, depot: Text, moment: Moment) -> Text? {
  spares = replayed.spare(kind, depot, moment)
  last = try spares.filter_map(code => replayed.places.get(code)?.1).max()
  spares.filter(code => replayed.places.get(code)?.1 == last).sorted().first()
}

fn swap_piece(edit trip: Trip, missing: Text, spare: Text) {
  if trip.truck == missing { trip.truck = spare }
  for edit towed in trip.towed {
    if towed.trailer == missing { towed.trailer = spare }
    if towed.dolly == missing { towed.dolly = spare }
  }
}

// The spares of these kinds at these depots, whatever their codes.
fn stock(replayed: Replay, yards: Set<(Kind, Text)>) -> List<(Int, Text, Moment)> {
  found = replayed.places.filter_map((code, (depot, since)) => {
    if yards.has((kind_of(code), depot)) { (Int(kind_of(code)), depot, since) } else { none }
  })

  found.sorted()
}

// Whether the spares that are left in `after` could make all of the booking's own trains.
pub fn could_have_gone(before: State, after: State, id: Text) -> Bool {
  var left = replay(after, trips_of(after)), places = Map<Text, Text>()
  var own = trips_of(before).filter(trip => trip.booking == id)
  for edit trip in own {
    uncouple(edit trip, towed => towed.empty_for is not none)
    for (piece, _) in trip.users() {
      if places.get(piece) != trip.from {
        spare = choose(left, kind_of(piece), trip.from, needed_at(before, trip, piece))
        _ = left.places.swap_remove(spare else return false)
      }

      places[piece] = trip.to
    }
  }

  true
}

fn needed_at(state: State, trip: Trip, piece: Text) -> Moment {
  if trip.loaded().has(piece) {
    state.schedule.booking(trip.booking).load.departs
  } else {
    trip.departs
  }
}
