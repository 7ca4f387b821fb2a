// Turns a draft that has no shortage into changes to the schedule.
part of draft

import /src/spares { Spare, Spares }
import /src/stand_ins { StandIns, Stay }

// The legs that lose empty trailers, and with none, those that don't go at all.
pub fn Draft.shortened_legs(self) -> Map<LegKey, Leg?> {
  var legs = Map<LegKey, Leg?>(), left_off = Map<LegKey, List<Text>>()
  for booking in @units {
    for unit in booking.empties {
      if booking.is_going and unit.is_going { continue }
      (key, trailer) = unit.empty else panic("it's one of the empties")
      left_off.get_or_insert(key, []).push(trailer)
    }

    if booking.is_going or booking.empty is not none { continue }
    for (key, leg) in @booked.upcoming_for(booking.booking_id, @now) {
      if leg.booking == booking.booking_id { legs[key] = none }
    }
  }

  for key, trailers in left_off {
    if not legs.has(key) { legs[key] = @booked.leg(key).without(trailers) }
  }

  legs
}

// Bookings choose in the order that they were made. Each takes the last spare to arrive in time,
// which never leaves a later chooser without one.
pub fn Draft.stand_ins(self) -> StandIns {
  var spares = Spares(), needs = List<Need>()
  for Yard { depot, kind, stock, .. } in @yards {
    if stock.needs.is_empty() { continue }
    needs.extend(stock.needs)
    for Freed { since, piece } in stock.spares {
      spares.add(Spare { kind, stay: Stay { code: piece.code, depot, since } })
    }
  }

  var stand_ins = StandIns()
  for Need { at, stint, .. } in needs.sorted_by(need => (need.turn, need.stint)) {
    spare = spares.best(stint.from.depot, stint.from.kind, at, stand_ins)
      else panic("there's no shortage")
    spares.remove(spare)
    stand_ins.add(stint.piece.code, stint.departs, spare.stay)
  }

  stand_ins
}
