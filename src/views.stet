// Bookings and runs as clients see them.
import json { Json }
import ./piece { Kind }
import ./schedule { Booking, Leg, Run, Schedule }
import ./train { Coupling }

// A trailer also says whether it's loaded, and which booking it travels for.
pub data CouplingView is Json { code: Text, kind: Kind, loaded: Bool?, booking: Text? }

pub data LegView is Json {
  from: Text,
  to: Text,
  departs: Moment,
  arrives: Moment,
  max_trailers: Int,
  pick_up: List<Text>,        // before leaving
  train: List<CouplingView>,  // from front to back
  drop: List<Text>,           // on arriving
}

pub data RunView is Json {
  id: Text,
  booking: Text,
  truck: Text,
  driver: Text?,
  legs: List<LegView>,
}

pub type Status = booked | under_way | delivered | canceled

pub data BookingView is Json {
  id: Text,
  customer: Text,
  from: Text,
  to: Text,
  departs: Moment,
  arrives: Moment,
  status: Status,
  trailers: List<Text>,
  runs: List<Text>,
  empties_on: List<Text>,  // the runs that pull empty trailers for it
}

pub fn booking(schedule: Schedule, id: Str, booking: Booking, now: Moment) -> BookingView {
  load = booking.load
  var empties_on = schedule.legs.all_with_key(it => it.fetches_for, id).keys().map(key => key.0)
  empties_on.dedup()
  BookingView {
    id,
    customer: load.customer,
    from: load.from,
    to: load.to,
    departs: load.departs,
    arrives: booking.arrives,
    status: status(booking, now),
    trailers: booking.trailers,
    runs: booking.run_ids,
    empties_on,
  }
}

fn status(booking: Booking, now: Moment) -> Status {
  if booking.is_canceled { return :canceled }
  if not booking.has_left(now) {
    :booked
  } else if now < booking.arrives {
    :under_way
  } else {
    :delivered
  }
}

pub fn run(schedule: Schedule, id: Str) -> RunView {
  Run { booking: booking_id, truck, driver, .. } = schedule.run(id)
  legs = schedule.legs_of(id)
  RunView {
    id,
    booking: booking_id,
    truck,
    driver,
    legs: List.filled_by(legs.size, i => leg_view(legs, i)),
  }
}

fn leg_view(legs: [Leg], position: Size) -> LegView {
  leg = legs[position]
  LegView {
    from: leg.from,
    to: leg.to,
    departs: leg.departs,
    arrives: leg.arrives,
    max_trailers: leg.train.limit,
    pick_up: leg.train.towed_but_not_by(legs.get(position - 1)?.train),
    train: leg.train.couplings().map(coupling => coupling_view(leg, coupling)),
    drop: leg.train.towed_but_not_by(legs.get(position + 1)?.train),
  }
}

fn coupling_view(leg: Leg, coupling: Coupling) -> CouplingView {
  (code, kind) = (coupling.piece, coupling.kind)
  match coupling.cargo {
    none => CouplingView { code, kind, loaded: none, booking: none }
    some(:loaded) => CouplingView { code, kind, loaded: true, booking: leg.booking }
    some(:empty(booking_id)) => CouplingView { code, kind, loaded: false, booking: booking_id }
  }
}
