// Bookings and runs as clients see them.
import json { Json }
import ./piece { Kind }
import ./recoupling { stays_coupled }
import ./schedule { Booking, Leg, Run, Schedule }
import ./train { Coupling }

// A trailer also says whether it's loaded, and which booking it travels for.
pub data CouplingView is Json { code: Text, kind: Kind, loaded: Bool?, booking: Text? }

pub data LegView is Json {
  from: Text,
  to: Text,
  departs: Moment,
  arrives: Moment,
  max_trailers: Int,
  pick_up: List<Text>,        // before leaving
  train: List<CouplingView>,  // from front to back
  drop: List<Text>,           // on arriving
}

pub data RunView is Json {
  id: Text,
  booking: Text,
  truck: Text,
  driver: Text?,
  legs: List<LegView>,
}

pub type Status = booked | under_way | delivered | canceled

pub data BookingView is Json {
  id: Text,
  customer: Text,
  from: Text,
  to: Text,
  departs: Moment,
  arrives: Moment,
  status: Status,
  trailers: List<Text>,
  runs: List<Text>,
  empties_on: List<Text>,  // the runs that pull empty trailers for it
}

pub fn booking(schedule: Schedule, id: Str, booking: Booking, now: Moment) -> BookingView {
  load = booking.load
  var empties_on = schedule.legs.all_with_key(it => it.fetches_for, id).keys().map(key => key.0)
  empties_on.dedup()
  BookingView {
    id,
    customer: load.customer,
    from: load.from,
    to: load.to,
    departs: load.departs,
    arrives: booking.arrives,
    status: status(booking, now),
    trailers: booking.trailers,
    runs: booking.run_ids,
    empties_on,
  }
}

fn status(booking: Booking, now: Moment) -> Status {
  if booking.is_canceled { return :canceled }
  if not booking.has_left(now) {
    :booked
  } else if now < booking.arrives {
    :under_way
  } else {
    :delivered
  }
}

spec fn LegView.codes(self) -> [Text] { @train.map(coupling => coupling.code) }

// Whether the leg's list has this piece somewhere behind the truck.
spec fn LegView.tows(self, piece: Text) -> Bool {
  any i in 1..@train.size { @train[i].code == piece }
}

// Whether the piece is still on the truck when it's ready for leg `i`, or has done them all.
spec fn is_still_on(legs: [LegView], i: Int, piece: Text) -> Bool {
  legs.get(i - 1) is some(last) and last.tows(piece) and not last.drop.has(piece)
}

// A driver picks up just what the train still lacks, and only drops what's on it.
spec fn can_follow(legs: [LegView], i: Int) -> Bool {
  legs.get(i) is some(leg) and every piece: Text {
    leg.tows(piece) == (is_still_on(legs, i, piece) or leg.pick_up.has(piece))
      and not (is_still_on(legs, i, piece) and leg.pick_up.has(piece))
      and if leg.drop.has(piece) { leg.tows(piece) }
  }
}

pub fn run(schedule: Schedule, id: Str) -> RunView {
  // It lists each leg's train as that's saved.
  claim result.legs.size == schedule.legs_of(id).size
  claim every i, leg in schedule.legs_of(id) { result.legs[i].codes() == leg.train.pieces() }

  // Picking up and dropping as told gives each leg's train, and leaves the truck bare at the end.
  claim every i in 0..result.legs.size { can_follow(result.legs, i) }
  claim every piece: Text { not is_still_on(result.legs, result.legs.size, piece) }

  Run { booking: booking_id, truck, driver, .. } = schedule.run(id)
  legs = schedule.legs_of(id)
  var views = List<LegView>(), arrives_with = List<Text>()
  for i, leg in legs {
    invariant views.size == i and every j in 0..i { can_follow(views, j) }
    invariant every piece: Text { arrives_with.has(piece) == is_still_on(views, i, piece) }
    invariant every piece in arrives_with {
      legs.get(i) is some(next) and next.train.towed().has(piece)
    }

    goes_on: List<Text> = if legs.get(i + 1) is some(next) {
      stays_coupled(schedule, leg, next)
    } else {
      []
    }

    views.push(leg_view(leg, arrives_with, goes_on))
    arrives_with = goes_on
  }

  RunView { id, booking: booking_id, truck, driver, legs: views }
}

fn leg_view(leg: Leg, already_on: [Text], staying_on: [Text]) -> LegView {
  claim result.codes() == leg.train.pieces()
  claim every piece: Text {
    result.tows(piece) == leg.train.towed().has(piece)
      and result.pick_up.has(piece) == (result.tows(piece) and not already_on.has(piece))
      and result.drop.has(piece) == (result.tows(piece) and not staying_on.has(piece))
  }

  towed = leg.train.towed()
  LegView {
    from: leg.from,
    to: leg.to,
    departs: leg.departs,
    arrives: leg.arrives,
    max_trailers: leg.train.limit,
    pick_up: towed.filter(piece => not already_on.has(piece)),
    train: leg.train.couplings().map(coupling => coupling_view(leg, coupling)),
    drop: towed.filter(piece => not staying_on.has(piece)),
  }
}

fn coupling_view(leg: Leg, coupling: Coupling) -> CouplingView {
  (code, kind) = (coupling.piece, coupling.kind)
  match coupling.cargo {
    none => CouplingView { code, kind, loaded: none, booking: none }
    some(:loaded) => CouplingView { code, kind, loaded: true, booking: leg.booking }
    some(:empty(booking_id)) => CouplingView { code, kind, loaded: false, booking: booking_id }
  }
}
