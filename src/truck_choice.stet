// Gives a run the truck that a clerk has chosen.
import ./schedule { LegKey, Schedule }
import ./stand_ins { Spare, StandIns, is_same_leg, is_same_run }

pub type Refused = already_left | not_a_truck | not_spare

// The truck also makes the old one's later trips, as any stand-in does. It ends the run just where
// and when the old one would have, so no booking is stranded.
pub fn choose(edit schedule: Schedule, run_id: Text, truck: Text, now: Moment) {
  // It cancels no booking, and changes no run's id, roads, times or driver.
  claim every id: Text { schedule.has_same_booking(old schedule, id) }
  claim every id: Text {
    is_same_run(schedule.runs.row(id), (old schedule).runs.row(id))
  }

  claim every key: LegKey {
    is_same_leg(schedule.legs.row(key), (old schedule).legs.row(key))
  }

  claim if succeeds { schedule.runs.row(run_id)?.truck == truck }
  claim if fails or (old schedule).runs.row(run_id)?.truck == truck {
    identical(schedule, old schedule)
  }

  run = schedule.run(run_id)
  first = schedule.leg((run_id, 0))
  if first.has_left(now) { fail Refused.already_left }

  piece = schedule.pieces.get(truck) else fail Refused.not_a_truck
  if piece.kind != :truck or piece.is_retired { fail Refused.not_a_truck }
  if truck == run.truck { return }

  place = schedule.final_place(truck)
  if not piece.can_be_spare() or not first.can_start_from(place) { fail Refused.not_spare }

  var stand_ins = StandIns()
  stand_ins.add(run.truck, first.departs, Spare { since: place.since, code: truck })
  _ = stand_ins.apply(edit schedule, now)
  if schedule.run(run_id).truck != truck { panic("a run's legs are among its truck's trips") }
}
