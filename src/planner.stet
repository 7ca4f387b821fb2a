// Turns a load into runs. The load crosses its route a stretch at a time, in trains that are as
// long as that stretch allows. So where the limit shrinks, the rear trailers are dropped for
// another train, and where it grows, they're joined up again.
import ./empties { Need }
import ./network { Hop }
import ./piece { Kind }
import ./schedule { Booking, Leg, Load, Run, Schedule }
import ./stretch { Stretch, divide }
import ./train { Trailer, Train }
import ./yards { Parked, Yards }

// The load can't be booked, for want of a piece.
pub data Shortage { kind: Kind, depot: Text, needed_at: Moment }

type Planner {
  booking_id: Text,
  origin: Text,
  now: Moment,
  yards: Yards,
  run_ids: Map<Text, Text> = Map(),  // by truck
}

// A piece, and when it's ready at a depot.
data Ready { code: Text, at: Moment }

// If this fails, the caller has to discard `schedule`, as a failed change does. Canceling relies on
// `id` sorting after those of earlier bookings, as one from `tx.new_id()` does.
pub fn book(edit schedule: Schedule, id: Str, load: Load, route: [Hop], now: Moment) -> Booking {
  claim schedule.gives_drivers_no_work(old schedule)

  var planner = Planner { booking_id: id, origin: load.from, now, yards: yards_of(schedule) }
  if not planner.yards.has(load.from, :truck, load.departs) {
    fail Shortage { kind: :truck, depot: load.from, needed_at: load.departs }
  }

  trailers = planner.gather(edit schedule, :trailer, load.trailers, load.from, load.departs)
  if trailers.size < load.trailers {
    fail Shortage { kind: :trailer, depot: load.from, needed_at: load.departs }
  }

  var waiting = trailers.map(code => Ready { code, at: load.departs })
  for stretch in divide(route, load.trailers) {
    if trailers.is_empty() {
      truck = planner.gather(edit schedule, :truck, 1, stretch.from(), load.departs)[0]
      _ = planner.drive(edit schedule, stretch, truck, [], [], load.departs)
    } else {
      waiting = planner.cross(edit schedule, stretch, waiting)
    }
  }

  run_ids = planner.run_ids.values()
  arrives =
    run_ids.map(run_id => schedule.run(run_id).arrives).max() else panic("a route has a road")
  booking = Booking { load, trailers, arrives, run_ids }
  schedule.bookings.insert(id, booking)
  booking
}

fn yards_of(schedule: Schedule) -> Yards {
  var yards = Yards()
  for row in schedule.pieces.all() {
    (code, piece) = (row.key(), row.value())
    if piece.is_retired { continue }
    place = schedule.final_place(code)
    yards.park(place.depot, Parked { code, kind: piece.kind, since: place.since })
  }

  yards
}

// Takes the trailers across the stretch, and returns when each gets there. Both lists are in order
// of time.
fn Planner.cross(
  edit self,
  edit schedule: Schedule,
  stretch: Stretch,
  waiting: [Ready],
) -> List<Ready> {
  claim schedule.gives_drivers_no_work(old schedule)

  var delivered = List<Ready>(), trucks_across = Deque<Ready>()
  while delivered.size < waiting.size {
    longest = waiting[delivered.size..].first_items(stretch.train_size)
    truck = @next_truck(edit schedule, stretch, longest[longest.size - 1].at, edit trucks_across)
    dollies = @gather(edit schedule, :dolly, longest.size - 1, stretch.from(), truck.at)

    // A load only sets out in full trains. On its way it makes do with the dollies that there are.
    if dollies.size < longest.size - 1 and stretch.from() == @origin {
      fail Shortage { kind: :dolly, depot: @origin, needed_at: truck.at }
    }

    group = longest[..dollies.size + 1]
    trailers = group.map(trailer => Trailer { code: trailer.code, cargo: :loaded })
    arrives = @drive(edit schedule, stretch, truck.code, trailers, dollies, truck.at)

    trucks_across.push_back(Ready { code: truck.code, at: arrives })
    for dolly in dollies { @leave(stretch.to(), dolly, :dolly, arrives) }
    for trailer in group { delivered.push(Ready { code: trailer.code, at: arrives }) }
  }

  for truck in trucks_across { @leave(stretch.to(), truck.code, :truck, truck.at) }
  delivered
}

// Returns the truck that can leave soonest with trailers that are ready at `ready`, and when.
// That's one at the depot, unless the first of `trucks_across` can drive back and leave sooner.
fn Planner.next_truck(
  edit self,
  edit schedule: Schedule,
  stretch: Stretch,
  ready: Moment,
  edit trucks_across: Deque<Ready>,
) -> Ready {
  claim schedule.gives_drivers_no_work(old schedule)

  spare_at = @yards.first_free(stretch.from(), :truck).map(since => max(since, ready))
  back_at = trucks_across.first().map(truck => truck.at + stretch.duration())
  if spare_at is some(at) and (back_at is not some(back) or at <= max(back, ready)) {
    return Ready { code: @gather(edit schedule, :truck, 1, stretch.from(), at)[0], at }
  }

  truck = trucks_across.pop_front() else panic("a truck brought the load here")
  back = @drive(edit schedule, stretch.reversed(), truck.code, [], [], truck.at)
  Ready { code: truck.code, at: max(back, ready) }
}

// Takes as many of the pieces as it can out of the depot's yard, sending for any that won't be
// there.
fn Planner.gather(
  edit self,
  edit schedule: Schedule,
  kind: Kind,
  count: Size,
  depot: Text,
  needed_at: Moment,
) -> List<Text> {
  claim result.size <= count
  claim identical(schedule.runs, old schedule.runs)

  need = Need { booking_id: @booking_id, kind, depot, needed_at }
  var codes = List<Text>()
  while codes.size < count {
    is_there =
      @yards.has(depot, kind, needed_at) or empties.fetch(edit schedule, edit @yards, need, @now)
    if not is_there { break }
    codes.push(@yards.pick(depot, kind, needed_at) else panic("the yard has one by now"))
  }

  codes
}

fn Planner.leave(edit self, depot: Text, code: Text, kind: Kind, since: Moment) {
  @yards.park(depot, Parked { code, kind, since, is_in_use: true })
}

// Adds the stretch's legs to the truck's run, and returns when it gets to the end.
fn Planner.drive(
  edit self,
  edit schedule: Schedule,
  stretch: Stretch,
  truck: Text,
  trailers: [Trailer],
  dollies: [Text],
  departs: Moment,
) -> Moment {
  proved require trailers.size <= stretch.train_size
  proved require dollies.size == max(trailers.size - 1, 0)
  claim schedule.gives_drivers_no_work(old schedule)

  new_id = "{@booking_id}-{@run_ids.size + 1}"
  run_id = @run_ids.get_or_insert(truck, new_id)
  var clock = departs
  for hop in stretch.hops {
    train = Train(truck, trailers, dollies, hop.road.max_trailers)
    arrives = clock + hop.duration()
    schedule.add_leg(run_id, Leg {
      booking: @booking_id,
      from: hop.from,
      to: hop.to,
      departs: clock,
      arrives,
      train,
    })

    clock = arrives
  }

  clock
}
