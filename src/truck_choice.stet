// Gives a run the truck that a clerk has chosen.
import ./schedule { Schedule }
import ./stand_ins { StandIns, Stay }

pub type Refused = already_left | not_a_truck | not_spare

// The truck also makes the old one's later trips, as any stand-in does. It ends the run just where
// and when the old one would have, so no booking is stranded.
pub fn choose(edit schedule: Schedule, run_id: Text, truck: Text, now: Moment) {
  run = schedule.run(run_id)
  first = schedule.leg((run_id, 0))
  if first.has_left(now) { fail Refused.already_left }

  piece = schedule.pieces.get(truck) else fail Refused.not_a_truck
  if piece.kind != :truck or piece.is_retired { fail Refused.not_a_truck }
  if truck == run.truck { return }

  place = schedule.final_place(truck)
  if not piece.can_be_spare() or not first.can_start_from(place) { fail Refused.not_spare }

  var stand_ins = StandIns()
  stand_ins.add(run.truck, first.departs, Stay(truck, place))
  _ = stand_ins.apply(edit schedule, now)
}
