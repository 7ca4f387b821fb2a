// A job is what a piece has to finish once it has set out: a truck its run, a loaded trailer its
// journey, and any other piece its legs until it's dropped.
import ./recoupling { stays_coupled }
import ./schedule { Leg, LegKey, Schedule }

// The piece's first trip after `moment`, if that's part of the job that it's on by then.
pub fn next_leg(schedule: Schedule, code: Text, moment: Moment) -> Leg? {
  (key, leg) = try schedule.latest_trip(code, moment)
  (next_key, next) = try schedule.trips_from(code, leg.arrives).limit(1).to_list().first()
  is_same_job = if leg.train.truck == code {
    next_key.0 == key.0
  } else if leg.train.has_loaded(code) {
    next.booking == leg.booking and next.train.has_loaded(code)
  } else {
    next_key == (key.0, key.1 + 1) and stays_coupled(schedule, leg, next).has(code)
  }

  if is_same_job { next } else { none }
}

// When the piece finishes the last job that it has set out on, or the epoch if there's none.
pub fn job_end(schedule: Schedule, code: Text, now: Moment) -> Moment {
  var leg = schedule.latest_trip(code, now)?.1 else return Moment.epoch()
  while next_leg(schedule, code, leg.departs) is some(next) { leg = next }
  leg.arrives
}
