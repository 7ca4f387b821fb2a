// Turns a draft that has no shortfall into changes to the schedule.
part of draft

// The legs that lose empty trailers, and with none, those that don't go at all.
pub fn Draft.shortened_legs(self) -> Map<LegKey, Leg?> {
  var legs = Map<LegKey, Leg?>(), left_off = Map<LegKey, List<Text>>()
  for booking in @bookings {
    for empty in booking.empties {
      if booking.is_going and empty.is_going { continue }
      left_off.get_or_insert(empty.leg, []).push(empty.trailer)
    }

    if booking.is_going { continue }
    for (key, leg) in @booked.upcoming_for(booking.saved_id, @now) {
      if leg.booking == booking.saved_id { legs[key] = none }
    }
  }

  for key, trailers in left_off {
    if not legs.has(key) { legs[key] = @booked.leg(key).without(trailers) }
  }

  legs
}

// Bookings choose in the order that they were made. Each takes the last spare to arrive in time,
// which never leaves a later chooser without one. That uses up the draft.
pub fn Draft.into_stand_ins(take self) -> StandIns {
  vacancies = @yards.flat_map(yard => yard.stock.vacancies)
  var stand_ins = StandIns()
  for Vacancy { at, stint, .. } in vacancies.sorted_by(it => (it.turn, it.stint)) {
    spare = stint.from.stock.pick(at, stand_ins) else panic("there's no shortfall")
    stand_ins.add(stint.piece.code, stint.departs, spare)
  }

  stand_ins
}
