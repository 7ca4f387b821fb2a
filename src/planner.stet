// Turns a load into runs. The load crosses its route a stretch at a time, in trains that are as
// long as that stretch allows. So where the limit shrinks, the rear trailers are dropped for
// another train, and where it grows, they're joined up again.
import ./empties { Need }
import ./network { Hop }
import ./piece { Kind }
import ./schedule { Booking, Leg, Load, Run, Schedule }
import ./stretch { Stretch, divide }
import ./train { Trailer, Train }
import ./yards { Parked, Yards }

// The load can't be booked, for want of a piece.
pub data Shortage { kind: Kind, depot: Text, needed_at: Moment }

type Planner {
  booking_id: Text,
  origin: Text,
  now: Moment,
  yards: Yards,
  run_ids: Map<Text, Text> = Map(),  // by truck
}

// A piece, and when it's ready at a depot.
data Ready { code: Text, at: Moment }

fn codes(pieces: [Ready]) -> List<Text> { pieces.map(piece => piece.code) }

// If this fails, the caller has to discard `schedule`, as a failed change does. Canceling relies on
// `id` sorting after those of earlier bookings, as one from `tx.new_id()` does.
pub fn book(edit schedule: Schedule, id: Str, load: Load, route: [Hop], now: Moment) -> Booking {
  claim schedule.gives_drivers_no_work(old schedule)

  var planner = Planner { booking_id: id, origin: load.from, now, yards: yards_of(schedule) }
  if not planner.yards.has(load.from, :truck, load.departs) {
    fail Shortage { kind: :truck, depot: load.from, needed_at: load.departs }
  }

  trailers = codes(planner.gather(edit schedule, :trailer, load.trailers, load.from, load.departs))
  if trailers.size < load.trailers {
    fail Shortage { kind: :trailer, depot: load.from, needed_at: load.departs }
  }

  var waiting = trailers.map(code => Ready { code, at: load.departs })
  for stretch in divide(route, load.trailers) {
    if trailers.is_empty() {
      truck = planner.gather(edit schedule, :truck, 1, stretch.from(), load.departs)[0]
      _ = planner.drive(edit schedule, stretch, truck.code, [], [], load.departs)
    } else {
      waiting = planner.cross(edit schedule, stretch, waiting)
    }
  }

  run_ids = planner.run_ids.values()
  arrives =
    run_ids.map(run_id => schedule.run(run_id).arrives).max() else panic("a route has a road")
  booking = Booking { load, trailers, arrives, run_ids }
  schedule.bookings.insert(id, booking)
  booking
}

fn yards_of(schedule: Schedule) -> Yards {
  var yards = Yards()
  for row in schedule.pieces.all() {
    (code, piece) = (row.key(), row.value())
    if not piece.can_be_spare() { continue }
    place = schedule.final_place(code)
    yards.park(place.depot, Parked { code, kind: piece.kind, since: place.since })
  }

  yards
}

// Takes the trailers across the stretch, and returns when each gets there. Both lists are in order
// of time.
fn Planner.cross(
  edit self,
  edit schedule: Schedule,
  stretch: Stretch,
  waiting: [Ready],
) -> List<Ready> {
  claim schedule.gives_drivers_no_work(old schedule)

  var delivered = List<Ready>(), trucks_across = List<Ready>()
  while delivered.size < waiting.size {
    longest = waiting[delivered.size..].first_items(stretch.train_size)
    (truck, dollies) = @equip(edit schedule, stretch, longest, edit trucks_across)
    departs = max(truck.at, ready_at(longest, dollies))

    // A load only sets out in full trains. On its way it makes do with the dollies that there are.
    if dollies.size < longest.size - 1 and stretch.from() == @origin {
      fail Shortage { kind: :dolly, depot: @origin, needed_at: departs }
    }

    group = longest[..dollies.size + 1]
    trailers = group.map(trailer => Trailer { code: trailer.code, cargo: :loaded })
    arrives = @drive(edit schedule, stretch, truck.code, trailers, codes(dollies), departs)

    // A train may get across before one that was made up earlier, and is waiting for a dolly.
    trucks_across.push(Ready { code: truck.code, at: arrives })
    trucks_across.sort_by(it => it.at)
    for dolly in dollies { @leave(stretch.to(), dolly.code, :dolly, arrives) }
    for trailer in group { delivered.push(Ready { code: trailer.code, at: arrives }) }
  }

  for truck in trucks_across { @leave(stretch.to(), truck.code, :truck, truck.at) }
  delivered.sorted_by(trailer => trailer.at)
}

// When the depot has these dollies, and as many of the trailers as they can join.
fn ready_at(trailers: [Ready], dollies: [Ready]) -> Moment {
  var ready = trailers[dollies.size].at
  for dolly in dollies { ready = max(ready, dolly.at) }
  ready
}

// Returns the next train's truck and dollies. It has the dollies that can be there by the time that
// it could leave with all of `longest`, but a truck for the time that it's ready with just those.
fn Planner.equip(
  edit self,
  edit schedule: Schedule,
  stretch: Stretch,
  longest: [Ready],
  edit trucks_across: List<Ready>,
) -> (Ready, List<Ready>) {
  claim schedule.gives_drivers_no_work(old schedule)

  (depot, wanted) = (stretch.from(), longest.size - 1)
  all_there = longest[wanted].at

  // A truck is sent back before the dollies are gathered, since they may be fetched behind it.
  if @send_back(edit schedule, stretch, all_there, edit trucks_across) is some(truck) {
    return (truck, @gather(edit schedule, :dolly, wanted, depot, max(all_there, truck.at)))
  }

  spare_at = @yards.first_free(depot, :truck) else panic("a truck brought the load here")
  dollies = @gather(edit schedule, :dolly, wanted, depot, max(all_there, spare_at))
  ready = ready_at(longest, dollies)

  // A short train may be ready before the spare truck is. The one that drives back for it then only
  // brings dollies for trailers that are too, or it would have come for nothing.
  if @send_back(edit schedule, stretch, ready, edit trucks_across) is some(truck) {
    more = longest[dollies.size + 1..].count(trailer => trailer.at < spare_at)
    return (truck, dollies + @gather(edit schedule, :dolly, more, depot, truck.at))
  }

  (@gather(edit schedule, :truck, 1, depot, max(ready, spare_at))[0], dollies)
}

// Has the first of `trucks_across` drive back for a train that's ready at `ready`, but only if that
// gets it away sooner than any spare truck could.
fn Planner.send_back(
  edit self,
  edit schedule: Schedule,
  stretch: Stretch,
  ready: Moment,
  edit trucks_across: List<Ready>,
) -> Ready? {
  claim schedule.gives_drivers_no_work(old schedule)

  back_at = (try trucks_across.first()).at + stretch.duration()
  if @yards.has(stretch.from(), :truck, max(back_at, ready)) { return none }

  truck = trucks_across.remove(0)
  at = @drive(edit schedule, stretch.reversed(), truck.code, [], [], truck.at)
  Ready { code: truck.code, at }
}

// Takes as many of the pieces as it can out of the depot's yard, sending for any that won't be
// there.
fn Planner.gather(
  edit self,
  edit schedule: Schedule,
  kind: Kind,
  count: Size,
  depot: Text,
  needed_at: Moment,
) -> List<Ready> {
  claim result.size <= count
  claim identical(schedule.runs, old schedule.runs)

  need = Need { booking_id: @booking_id, kind, depot, needed_at }
  var gathered = List<Ready>()
  while gathered.size < count {
    is_there =
      @yards.has(depot, kind, needed_at) or empties.fetch(edit schedule, edit @yards, need, @now)
    if not is_there { break }
    parked = @yards.pick(depot, kind, needed_at) else panic("the yard has one by now")
    gathered.push(Ready { code: parked.code, at: parked.since })
  }

  gathered
}

fn Planner.leave(edit self, depot: Text, code: Text, kind: Kind, since: Moment) {
  @yards.park(depot, Parked { code, kind, since, is_in_use: true })
}

// Adds the stretch's legs to the truck's run, and returns when it gets to the end.
fn Planner.drive(
  edit self,
  edit schedule: Schedule,
  stretch: Stretch,
  truck: Text,
  trailers: [Trailer],
  dollies: [Text],
  departs: Moment,
) -> Moment {
  proved require trailers.size <= stretch.train_size
  proved require dollies.size == max(trailers.size - 1, 0)
  claim schedule.gives_drivers_no_work(old schedule)

  new_id = "{@booking_id}-{@run_ids.size + 1}"
  run_id = @run_ids.get_or_insert(truck, new_id)
  var clock = departs
  for hop in stretch.hops {
    train = Train(truck, trailers, dollies, hop.road.max_trailers)
    arrives = clock + hop.duration()
    schedule.add_leg(run_id, Leg {
      booking: @booking_id,
      from: hop.from,
      to: hop.to,
      departs: clock,
      arrives,
      train,
    })

    clock = arrives
  }

  clock
}
