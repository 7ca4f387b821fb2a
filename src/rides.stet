// Finds the trains that a booking could add empty trailers to, without reading all the others.
import ./schedule { LegKey, Schedule }
import ./train { Room }

// A leg with room.
pub data Ride { leg: LegKey, from: Text, to: Text, departs: Moment, arrives: Moment, room: Room }

// For each road into the depot and each kind of room, the last ride that gets there by `deadline`.
// An earlier one is never better, since a spare piece stays where it is.
pub fn last_rides_into(
  schedule: Schedule,
  depot: Text,
  booking_id: Text,
  now: Moment,
  deadline: Moment,
) -> List<Ride> {
  var rides = List<Ride>()
  for kept_for in [Text(), booking_id] {
    for (from, room) in lanes_into(schedule, depot, kept_for) {
      in_time = schedule.legs
        .all_by(it => it.room)
        .after((kept_for, depot, from, room.name, now))
        .before((kept_for, depot, from, room.name, deadline))
      for row in in_time.reversed() {
        (departs, arrives) = row.read(leg => (leg.departs, leg.arrives))
        if arrives > deadline { continue }
        rides.push(Ride { leg: row.key(), from, to: depot, departs, arrives, room })
        break
      }
    }
  }

  rides
}

// The depots that trains with room come from, and their kinds of room.
fn lanes_into(schedule: Schedule, depot: Text, kept_for: Text) -> List<(Text, Room)> {
  var lanes = List<(Text, Room)>()
  loop {
    var rest = schedule.legs.all_by(it => it.room).under((kept_for, depot))
    if lanes.last() is some(last) { rest = rest.after((kept_for, depot, last.0, last.1.name)) }
    row = rest.next() else return lanes
    (_, _, from, room_name, _) = row.walk_key()
    lanes.push((from, Room.from_name(room_name) else panic("the index has each Room's name")))
  }
}
