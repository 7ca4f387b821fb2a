// Brings a depot the trailers and dollies that it lacks, by adding empty trailers to runs that are
// going there anyway.
import ./piece { Kind }
import ./rides { Ride, is_later, last_rides_into }
import ./schedule { Schedule }
import ./yards { Parked, Yards }

// A piece that a booking needs, and that its depot won't have.
pub data Need { booking_id: Text, kind: Kind, depot: Text, needed_at: Moment }

// Returns whether it could. If so, the piece is now in the depot's yard.
pub fn fetch(edit schedule: Schedule, edit yards: Yards, need: Need, now: Moment) -> Bool {
  // A dolly only travels under a trailer, and a trailer only does without one straight behind a
  // truck.
  match need.kind {
    :truck => false
    :dolly => fetch_trailer(edit schedule, edit yards, need, now, with_dolly: true)
    :trailer => fetch_trailer(edit schedule, edit yards, need, now, with_dolly: true)
      or fetch_trailer(edit schedule, edit yards, need, now, with_dolly: false)
  }
}

fn fetch_trailer(
  edit schedule: Schedule,
  edit yards: Yards,
  need: Need,
  now: Moment,
  with_dolly: Bool,
) -> Bool {
  rides = find_rides(schedule, yards, need, now, with_dolly) else return false
  (first, last) = (rides[0], rides[rides.size - 1])
  trailer = move_spare(edit yards, :trailer, first, last)
  dolly: Text? = if with_dolly { move_spare(edit yards, :dolly, first, last) } else { none }
  for ride in rides {
    _ = schedule.legs.update(ride.leg, leg => leg.train.add_empty(trailer, dolly, need.booking_id))
  }

  true
}

// Moves a piece from the yard where its rides begin to the one where they end, and returns its
// code.
fn move_spare(edit yards: Yards, kind: Kind, first: Ride, last: Ride) -> Text {
  code = yards.pick(first.from, kind, first.departs) else panic("the rides begin at a spare piece")
  yards.park(last.to, Parked { code, kind, since: last.arrives, is_in_use: true })
  code
}

// Returns legs with room that lead from a spare trailer to the depot in time. It goes back from the
// deadline, so the first ride that it finds out of a depot is the latest that will do.
fn find_rides(
  schedule: Schedule,
  yards: Yards,
  need: Need,
  now: Moment,
  with_dolly: Bool,
) -> List<Ride>? {
  var ride_from = Map<Text, Ride>()
  last_rides = last_rides_into(schedule, need.depot, need.booking_id, now, need.needed_at)
  var candidates = Heap.of(last_rides, is_later)
  while candidates.pop(is_later) is some(ride) {
    if ride.from == need.depot or ride_from.has(ride.from) { continue }
    if with_dolly != (ride.room == :behind_trailer) { continue }

    ride_from[ride.from] = ride
    has_dolly = not with_dolly or yards.has(ride.from, :dolly, ride.departs)
    if has_dolly and yards.has(ride.from, :trailer, ride.departs) { return follow(ride_from, ride) }
    for earlier in last_rides_into(schedule, ride.from, need.booking_id, now, ride.departs) {
      candidates.push(earlier, is_later)
    }
  }

  none
}

fn follow(ride_from: Map<Text, Ride>, first: Ride) -> List<Ride> {
  var rides: List<Ride> = [first]
  while ride_from.get(rides[rides.size - 1].to) is some(next) { rides.push(next) }
  rides
}
