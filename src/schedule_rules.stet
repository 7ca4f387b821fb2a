// The checks in `State.rules` that look only at the rows that changed and their neighbors, so that
// their cost doesn't grow with the schedule's history. spare_rules.stet has those that read the
// fleet.
import ./changes { changed_keys }
import ./jobs
import ./joins
import ./network { Network, road_key }
import ./piece { Piece }
import ./schedule { Leg, Load, Run, Schedule }
import ./train { Train }

// Whether every train is made of different pieces from the fleet, each doing its own kind's job.
pub fn trains_use_the_fleet(before: Schedule, after: Schedule) -> Bool {
  after.legs.all_new_values(
    before.legs,
    leg => leg.train,
    train => {
      couplings = train.couplings()
      Set.of(train.pieces()).size == couplings.size and couplings.all(coupling => {
        after.pieces.get(coupling.piece) is some(piece)
          and piece.kind == coupling.kind
          and not piece.is_retired
      })
    },
  )
}

// Whether a piece that has trips only goes in or out of service, or is retired once they're over.
pub fn fleet_keeps_its_pieces(before: Schedule, after: Schedule, now: Moment) -> Bool {
  claim if result and after.pieces.has_same_origin(before.pieces) and after.finds_trips() {
    joins.keeps_first_depots(before, after)
  }

  changed_keys(before.pieces, after.pieces).all(code => {
    if not after.has_trips(code) { return true }
    piece = before.pieces.get(code) else return false
    edited = after.pieces.get(code) else return false
    edited == Piece { ..piece, is_in_service: edited.is_in_service }
      or (edited == Piece { ..piece, is_retired: true } and after.final_place(code).since <= now)
  })
}

fn newly_out_of_service(before: Schedule, after: Schedule) -> List<Text> {
  changed_keys(before.pieces, after.pieces).keys().filter(code => {
    before.pieces.get(code)?.is_in_service == true and after.is_out_of_service(code)
  })
}

// Whether no train gains a piece that's out of service, and one that's taken out keeps just its
// job.
pub fn out_of_service_pieces_rest(before: Schedule, after: Schedule, now: Moment) -> Bool {
  gains_none = after.legs.all_changes(before.legs, (_, old_leg, new_leg) => {
    leg = new_leg else return true
    leg.train.pieces().all(code => {
      not after.is_out_of_service(code) or old_leg?.train.pieces().has(code) == true
    })
  })

  gains_none and newly_out_of_service(before, after).all(code => {
    after.final_place(code).since <= jobs.job_end(before, code, now)
  })
}

// Whether each train has its road's limit. The Train type keeps it within that.
pub fn trains_have_their_roads_limit(before: Schedule, after: Schedule, network: Network) -> Bool {
  after.legs.all_changes(before.legs, (_, _, new_leg) => {
    leg = new_leg else return true
    network.roads.get(road_key(leg.from, leg.to))?.max_trailers == leg.train.limit
  })
}

// Whether a road that has changed still suits every train that has yet to drive it.
pub fn roads_suit_their_trains(
  before: Network,
  after: Network,
  schedule: Schedule,
  now: Moment,
) -> Bool {
  after.roads.all_changes(before.roads, (ends, _, road) => {
    schedule.upcoming_on(ends, now).all(((_, leg)) => road?.max_trailers == leg.train.limit)
  })
}

// Whether the change leaves the past alone.
pub fn only_upcoming_legs_change(before: Schedule, after: Schedule, now: Moment) -> Bool {
  after.legs.all_old_rows(before.legs, leg => not leg.has_left(now))
    and after.legs.all_new_values(before.legs, leg => leg.departs, departs => departs > now)
}

// Whether each booking that the change touches has every trailer taken to its destination,
// or else is canceled and has given up all its runs.
pub fn loads_are_delivered(before: Schedule, after: Schedule) -> Bool {
  var touched = Set<Text>()
  _ = after.bookings.all_changes(before.bookings, (id, _, _) => {
    touched.add(id)
    true
  })

  _ = after.legs.all_changes(before.legs, (_, old_leg, new_leg) => {
    if old_leg is some(leg) { touched.add(leg.booking) }
    if new_leg is some(leg) {
      touched.add(leg.booking)
      touched.extend(loads_around(after, old_leg, leg))
    }

    true
  })

  touched.all(id => {
    booking = after.bookings.get(id) else return false
    if booking.is_canceled { return has_no_runs(before, after, id) }
    Set.of(booking.trailers).size == booking.load.trailers
      and booking.trailers.all(trailer => is_delivered(after, id, booking.load, trailer))
  })
}

// A trailer's new trip may fall in the middle of a load's journey, though none of that load's legs
// has changed. So this returns the bookings that have it loaded just before or after that trip.
fn loads_around(schedule: Schedule, old_leg: Leg?, leg: Leg) -> List<Text> {
  var booking_ids = List<Text>()
  for trailer in leg.train.trailers {
    if old_leg is some(was) and was.departs == leg.departs and was.train.trailers.has(trailer) {
      continue
    }

    var trips = schedule.next_trips(trailer.code, leg.departs)
    if schedule.last_trip_before(trailer.code, leg.departs) is some(trip) { trips.push(trip) }
    for trip in trips {
      if trip.train.has_loaded(trailer.code) { booking_ids.push(trip.booking) }
    }
  }

  booking_ids
}

fn has_no_runs(before: Schedule, after: Schedule, booking_id: Str) -> Bool {
  booking = before.bookings.get(booking_id) else return false
  booking.run_ids.all(id => not after.runs.has(id) and after.legs.count_under(id) == 0)
}

// A loaded trailer does nothing else until it gets there.
fn is_delivered(schedule: Schedule, booking_id: Str, load: Load, trailer: Text) -> Bool {
  start = schedule.place_before(trailer, load.departs)
  if start.depot != load.from or start.since > load.departs { return false }
  for trip in schedule.trips_from(trailer, load.departs) {
    leg = trip.value()
    if leg.booking != booking_id or not leg.train.has_loaded(trailer) { return false }
    if leg.to == load.to { return true }
  }

  false
}

// Whether each leg is within a run that its booking lists. Canceling finds a booking's legs through
// that list, and a run's times say when its driver is busy.
pub fn legs_belong_to_runs(before: Schedule, after: Schedule) -> Bool {
  after.legs.all_changes(before.legs, ((run_id, _), _, new_leg) => {
    leg = new_leg else return true
    run = after.runs.get(run_id) else return false
    booking = after.bookings.get(leg.booking) else return false
    (run.booking, run.truck) == (leg.booking, leg.train.truck)
      and run.departs <= leg.departs
      and leg.arrives <= run.arrives
      and not booking.is_canceled
      and booking.run_ids.has(run_id)
  })
}

pub fn newly_canceled(before: Schedule, after: Schedule) -> List<Text> {
  changed_keys(before.bookings, after.bookings).keys().filter(id => {
    before.bookings.get(id)?.is_canceled == false and after.is_canceled(id)
  })
}

// How many pieces the change takes out of service, and bookings it cancels for their own sake.
pub fn count_losses(before: Schedule, after: Schedule) -> Int {
  newly_out_of_service(before, after).size
    + newly_canceled(before, after).count(id => not after.booking(id).is_stranded)
}

// Whether a booking that isn't canceled has just the runs that it had, with the same roads, times
// and numbers of loaded trailers. What may be swapped on those runs depends on the kind of change.
pub fn bookings_keep_their_runs(before: Schedule, after: Schedule) -> Bool {
  swap: Swap = if count_losses(before, after) > 0 { :stand_ins } else { :driver_or_truck }
  keeps_lists_of_runs(before, after)
    and keeps_runs(before, after, swap)
    and keeps_legs(before, after, swap)
}

fn keeps_lists_of_runs(before: Schedule, after: Schedule) -> Bool {
  after.bookings.all_changes(before.bookings, (_, old_booking, new_booking) => {
    was = old_booking else return true
    booking = new_booking else return false
    booking.is_canceled or (not was.is_canceled and booking.run_ids == was.run_ids)
  })
}

fn keeps_runs(before: Schedule, after: Schedule, swap: Swap) -> Bool {
  after.runs.all_changes(before.runs, (id, old_run, new_run) => {
    was = old_run else return new_run is some(added) and not before.bookings.has(added.booking)
    run = new_run else return after.is_canceled(was.booking)
    run == Run { ..was, truck: run.truck, driver: run.driver }
      and swap.allows_run(after, id, was, run)
  })
}

// A train's limit and its empty trailers are free to change.
fn keeps_legs(before: Schedule, after: Schedule, swap: Swap) -> Bool {
  after.legs.all_changes(before.legs, (_, old_leg, new_leg) => {
    was = old_leg else return new_leg is some(added) and not before.bookings.has(added.booking)
    leg = new_leg else return after.is_canceled(was.booking)
    leg == Leg { ..was, train: leg.train, recoupled: leg.recoupled }
      and swap.allows_train(was.train, leg.train)
  })
}

// What a change may swap on a run that's already booked.
type Swap =
  | stand_ins        // A cancellation or a repair may replace any pieces, but no driver.
  | driver_or_truck  // Any other change may replace its driver, or else its truck on every leg.

fn Swap.allows_run(self, after: Schedule, id: Str, was: Run, run: Run) -> Bool {
  match self {
    :stand_ins => run.driver == was.driver
    :driver_or_truck =>
      run.truck == was.truck or (run.driver == was.driver and makes_every_leg(after, id, run.truck))
  }
}

fn Swap.allows_train(self, was: Train, train: Train) -> Bool {
  match self {
    :stand_ins => train.own_pieces().size == was.own_pieces().size
    :driver_or_truck => train.pulls_same_as(was) or train.own_pieces() == was.own_pieces()
  }
}

fn makes_every_leg(schedule: Schedule, run_id: Str, truck: Str) -> Bool {
  schedule.legs_of(run_id).all(leg => leg.train.truck == truck)
}

// Whether each new train leaves at its load's departure time, or just as one of its own pieces gets
// to the depot. That piece is the last, since trips join up.
pub fn trains_leave_when_ready(before: Schedule, after: Schedule) -> Bool {
  for run_id in new_run_ids(before, after) {
    var truck_at: Moment? = none
    for row in after.legs.all().under(run_id) {
      (departs, arrives) = row.read(leg => (leg.departs, leg.arrives))

      // Most legs carry straight on from the one before, and so need no lookup.
      if truck_at != departs and not leaves_when_ready(after, row.value()) { return false }
      truck_at = arrives
    }
  }

  true
}

fn leaves_when_ready(schedule: Schedule, leg: Leg) -> Bool {
  schedule.bookings.get(leg.booking)?.load.departs == leg.departs
    or leg.train.own_pieces()
      .any(piece => schedule.place_before(piece, leg.departs).since == leg.departs)
}

// These have all the new legs, since a booking keeps its runs.
pub fn new_run_ids(before: Schedule, after: Schedule) -> List<Text> {
  changed_keys(before.runs, after.runs).keys().filter(id => not before.runs.has(id))
}
