// Cancels a booking, and finds the later ones that can't go without it.
//
// Taking a trip away can only break the join to that piece's next trip, so those are the only trips
// that are looked at. They're taken in the order that they were booked, which is that of their ids,
// since a booking only counts on earlier ones. Going by time wouldn't do: a booking that's stranded
// late leaves its pieces where they began, and that may be just where an earlier trip needs them.
import ./schedule { LegKey, Schedule }

// A trip whose piece may no longer be there. A train is looked at from front to back, since a
// trailer that becomes the first needs no dolly.
data Doubt is Ordered { booking_id: Text, departs: Moment, position: Int, piece: Text }

// A cancellation that can't go ahead, because of the bookings that it would strand.
pub data Refused { stranded: List<Text>, is_any_under_way: Bool }

// Cancels the booking along with those that it strands, and returns their ids. If this fails, the
// caller has to discard `schedule`, as a failed change does.
pub fn cancel(edit schedule: Schedule, booking_id: Str, agreed: [Text], now: Moment) -> List<Text> {
  // No other booking is canceled, or changed at all, unless the clerk agreed to it.
  claim if succeeds {
    every id: Text {
      id == booking_id or agreed.has(id) or schedule.has_same_booking(old schedule, id)
    }
  }

  // The answer names all the others that it cancels, and a refusal all that it would have.
  claim if succeeds { cancels_just(old schedule, schedule, booking_id, result) }
  claim if fails refused {
    cancels_just(old schedule, schedule, booking_id, refused.stranded)
  }

  // A booking that has left is never stranded, and only that or a missing name stops it.
  claim if succeeds {
    every id in result { not has_left(schedule, id, now) }
  }

  claim if fails refused {
    any id in refused.stranded { has_left(schedule, id, now) or not agreed.has(id) }
  }

  claim schedule.gives_drivers_no_work(old schedule)

  stranded = cancel_with_stranded(edit schedule, booking_id, now)
  is_any_under_way = stranded.any(id => schedule.booking(id).has_left(now))
  if is_any_under_way or not names_all(agreed, stranded) {
    fail Refused { stranded, is_any_under_way }
  }

  stranded
}

spec fn cancels_just(before: Schedule, after: Schedule, booking_id: Str, others: [Text]) -> Bool {
  every id: Text {
    if id == booking_id or others.has(id) {
      after.bookings.row(id)?.is_canceled == true
    } else {
      after.has_same_booking(before, id)
    }
  }
}

spec fn has_left(schedule: Schedule, id: Text, now: Moment) -> Bool {
  schedule.bookings.row(id) is some(booking) and booking.load.departs <= now
}

fn names_all(agreed: [Text], stranded: [Text]) -> Bool {
  claim result == every id in stranded { agreed.has(id) }

  named = Set.of(agreed)
  stranded.all(id => named.has(id))
}

// Returns the bookings that are stranded, directly or by one another, and cancels them too.
fn cancel_with_stranded(edit schedule: Schedule, booking_id: Str, now: Moment) -> List<Text> {
  claim cancels_just(old schedule, schedule, booking_id, result)
  claim schedule.gives_drivers_no_work(old schedule)

  var doubts = Heap<Doubt>(), stranded = List<Text>()
  withdraw(edit schedule, booking_id, now, edit doubts)
  while doubts.pop((a, b) => a < b) is some(Doubt { departs, piece, .. }) {
    (key, leg) = schedule.legs.find(it => it.piece, (piece, departs)) else continue
    if leg.can_start_from(schedule.place_before(piece, departs)) { continue }

    // A run can go without an empty trailer. Whoever was waiting for it is found at its next trip.
    if leg.train.empty_trailer_with(piece) is some(trailer) {
      uncouple(edit schedule, key, [trailer.code], edit doubts)
    } else {
      stranded.push(leg.booking)
      withdraw(edit schedule, leg.booking, now, edit doubts)
    }
  }

  stranded
}

// Removes the booking's runs, and the empty trailers that were added for it, unless they've left.
fn withdraw(edit schedule: Schedule, booking_id: Str, now: Moment, edit doubts: Heap<Doubt>) {
  claim schedule.bookings.differs_only_at(old schedule.bookings, booking_id)
  claim schedule.bookings.row(booking_id)?.is_canceled == true
  claim schedule.gives_drivers_no_work(old schedule)

  var booking = schedule.booking(booking_id)
  for run_id in booking.run_ids {
    for (key, leg) in schedule.legs.all().under(run_id).to_list() {
      if leg.has_left(now) { continue }
      schedule.legs.remove(key)
      for piece in leg.train.pieces() { doubt_next_trip(schedule, piece, leg.departs, edit doubts) }
    }

    schedule.runs.remove(run_id)
  }

  for (key, leg) in schedule.legs.all_with_key(it => it.fetches_for, booking_id).to_list() {
    if leg.has_left(now) { continue }
    empties = leg.train.trailers.filter(trailer => trailer.cargo == :empty(booking_id))
    uncouple(edit schedule, key, empties.map(trailer => trailer.code), edit doubts)
  }

  booking.is_canceled = true
  booking.run_ids = []
  booking.trailers = []
  schedule.bookings.put(booking_id, booking)
}

fn uncouple(edit schedule: Schedule, key: LegKey, trailers: [Text], edit doubts: Heap<Doubt>) {
  var leg = schedule.legs.get(key) else panic("the leg has just been found")
  pieces = leg.train.pieces()
  leg.train = leg.train.without(trailers)
  schedule.legs.put(key, leg)

  kept = leg.train.pieces()
  for piece in pieces {
    if not kept.has(piece) { doubt_next_trip(schedule, piece, leg.departs, edit doubts) }
  }
}

fn doubt_next_trip(schedule: Schedule, piece: Text, removed: Moment, edit doubts: Heap<Doubt>) {
  for trip in schedule.trips_from(piece, removed).limit(1) {
    leg = trip.value()
    position = leg.train.pieces().find(piece) else panic("a piece's trips are those that pull it")
    booking_id = leg.train.fetched_for(piece) else leg.booking
    doubts.push(Doubt { booking_id, departs: leg.departs, position, piece }, (a, b) => a < b)
  }
}
