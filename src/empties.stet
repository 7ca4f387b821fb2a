// Brings a depot the trailers and dollies that it lacks, by adding empty trailers to runs that are
// going there anyway.
import ./piece { Kind }
import ./rides { Ride, last_rides_into }
import ./schedule { Schedule }
import ./train { Room }
import ./yards { Parked, Yards }

// A piece that a booking needs, and that its depot won't have.
pub data Need { booking_id: Text, kind: Kind, depot: Text, needed_at: Moment }

// What's added to one train. Each has the pieces of the one before it, and one more.
table Rig    | trailers: Size | dollies: Size {
  bare       | 1              | 0
  with_dolly | 1              | 1
  pair       | 2              | 1
}

fn Rig.includes(self, other: Rig) -> Bool { Int(self) >= Int(other) }

// The least that a train with this room can add, so as to bring what's wanted. A trailer only does
// without a dolly straight behind a truck, so it takes two to hold a dolly there.
table rig_for(room: Room, wanted: Rig) -> Rig? {
  :behind_trailer   | :pair => none
  :behind_trailer   | _     => :with_dolly
  _                 | :bare => :bare
  :two_behind_truck | _     => :pair
  :one_behind_truck | _     => none
}

// One leg of the way to the depot in need, and what's added to it. `next` is the position of the
// following step among those that have been tried.
data Step { ride: Ride, rig: Rig, next: Size? }

// Returns whether it could. If so, the piece is now in the depot's yard.
pub fn fetch(edit schedule: Schedule, edit yards: Yards, need: Need, now: Moment) -> Bool {
  least: Rig = match need.kind {
    :truck => return false
    :trailer => :bare
    :dolly => :with_dolly
  }

  any_way = find_way(schedule, yards, need, now, least, most: :pair) else return false

  // It's best if one trailer comes with one dolly, since a load that lacks either may lack both.
  way = find_way(schedule, yards, need, now, :with_dolly, most: :with_dolly) else any_way
  send(edit schedule, edit yards, way, need.booking_id)
  true
}

// Returns the steps by which spare pieces bring the depot at least `least` in time. It goes back
// from the deadline, so the first step that it finds out of a depot is the latest that will do.
fn find_way(
  schedule: Schedule,
  yards: Yards,
  need: Need,
  now: Moment,
  least: Rig,
  most: Rig,
) -> List<Step>? {
  var to_try = Heap<Step>(), tried = List<Step>(), least_wanted = Map<Text, Rig>()
  var depot = need.depot, deadline = need.needed_at, wanted = least
  loop {
    // It's no use to want as much at a depot again, only earlier.
    if least_wanted.get(depot) is not some(already) or not wanted.includes(already) {
      least_wanted[depot] = wanted
      for ride in last_rides_into(schedule, depot, need.booking_id, now, deadline) {
        rig = rig_for(ride.room, wanted) else continue
        if ride.from == need.depot or not most.includes(rig) { continue }
        to_try.push(Step { ride, rig, next: Size.of(tried.size - 1) }, is_later)
      }
    }

    step = try to_try.pop(is_later)
    (depot, deadline) = (step.ride.from, step.ride.departs)
    wanted = still_wanted(step.rig, yards, depot, deadline) else return follow(tried, step)
    tried.push(step)
  }
}

fn is_later(step: Step, other: Step) -> Bool {
  (ride, rival) = (step.ride, other.ride)
  ride.departs > rival.departs or (ride.departs == rival.departs and ride.leg > rival.leg)
}

fn follow(tried: [Step], first: Step) -> List<Step> {
  var way: List<Step> = [first]
  while way[way.size - 1].next is some(next) { way.push(tried[next]) }
  way
}

// What has to be brought to a depot for `rig` to leave it, or none if it can spare the whole rig.
fn still_wanted(rig: Rig, yards: Yards, depot: Text, moment: Moment) -> Rig? {
  // A depot's only trailer can't be a pair's second, since the way may have begun with that one.
  if rig == :pair and not yards.has(depot, :trailer, moment, count: 2) { return :pair }
  if rig != :bare and not yards.has(depot, :dolly, moment) { return :with_dolly }
  if yards.has(depot, :trailer, moment) { none } else { :bare }
}

// Adds each step's rig to its train. Pieces stay coupled for as long as the next step needs them.
fn send(edit schedule: Schedule, edit yards: Yards, way: [Step], booking_id: Text) {
  var trailers = List<Text>(), dollies = List<Text>()
  for i, Step { ride, rig, .. } in way {
    pick_up(edit trailers, edit yards, :trailer, rig.trailers, ride)
    pick_up(edit dollies, edit yards, :dolly, rig.dollies, ride)
    _ = schedule.legs.update(ride.leg, leg => {
      if rig != :with_dolly { leg.train.add_empty(trailers[0], none, booking_id) }
      if rig != :bare {
        leg.train.add_empty(trailers[trailers.size - 1], dollies[0], booking_id)
      }
    })

    next = way.get(i + 1)?.rig
    drop(edit trailers, edit yards, :trailer, next?.trailers else 0, ride)
    drop(edit dollies, edit yards, :dolly, next?.dollies else 0, ride)
  }
}

// Takes spare pieces from where the ride begins, until there are `count`.
fn pick_up(edit codes: List<Text>, edit yards: Yards, kind: Kind, count: Size, ride: Ride) {
  while codes.size < count {
    spare = yards.pick(ride.from, kind, ride.departs) else panic("the way counts on a spare")
    codes.push(spare.code)
  }
}

// Leaves all but the first `keep` pieces where the ride ends.
fn drop(edit codes: List<Text>, edit yards: Yards, kind: Kind, keep: Size, ride: Ride) {
  for code in codes.split_off(min(keep, codes.size)) {
    yards.park(ride.to, Parked { code, kind, since: ride.arrives, is_in_use: true })
  }
}
