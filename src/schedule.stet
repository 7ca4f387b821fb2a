// The fleet, and the trips that it makes. Nothing stores where a piece is, since its trips say so.
import server/store
import ./network { Limit, road_key }
import ./piece { Piece }
import ./train { Coupling, Train }

// Every booking looks up where each piece will be, so this quota keeps booking quick.
pub const max_pieces = 10_000

pub type Customer = Text
  where not it.is_blank() and it.char_count() <= 200, "must have 1 to 200 characters"

// A load of no trailers moves a truck by itself.
pub type LoadSize = Int where 0 <= it <= 20

// What a clerk asks for.
pub data Load { customer: Customer, from: Text, to: Text, departs: Moment, trailers: LoadSize }

// `trailers` are the codes of those that carry the load, and `arrives` is when the last gets there.
// A canceled booking has no trailers and no runs.
pub data Booking {
  load: Load,
  trailers: List<Text>,
  arrives: Moment,
  run_ids: List<Text>,
  is_canceled: Bool = false,
  is_stranded: Bool = false,  // whether that's why it was canceled
}

pub fn Booking.has_left(self, now: Moment) -> Bool { @load.departs <= now }

pub data BookingIndexes { departs: store.Index<Moment> }

pub BookingIndexes is store.Indexes<Text, Booking> {
  fn add_keys(edit self, _id: Text, booking: Booking) { @departs.add(booking.load.departs) }
}

// All that one truck does for one booking.
pub data Run { booking: Text, truck: Text, departs: Moment, arrives: Moment, driver: Text? = none }

pub data RunIndexes { driver: store.Index<(Text, Moment)> }

pub RunIndexes is store.Indexes<Text, Run> {
  fn add_keys(edit self, _id: Text, run: Run) {
    if run.driver is some(driver) { @driver.add((driver, run.arrives)) }
  }
}

// One train on one road. It's a trip for each piece of that train.
pub data Leg {
  booking: Text,
  from: Text,
  to: Text,
  departs: Moment,
  arrives: Moment,
  train: Train,
  recoupled: List<Text> = [],  // pieces that its truck had dropped when it got a stand-in
} where departs < arrives

// A run's id, and the leg's position in that run.
pub type LegKey = (Text, Int)

pub fn Leg.has_left(self, now: Moment) -> Bool { @departs <= now }

pub fn Leg.without(take self, trailers: [Text]) -> Leg {
  Leg { ..self, train: @train.without(trailers) }
}

// The booking that one of its pieces makes this trip for.
pub fn Leg.booking_for(self, piece: Str) -> Text { @train.fetched_for(piece) else @booking }

pub fn Leg.couplings_for(self, booking_id: Text) -> List<Coupling> {
  @train.couplings().filter(coupling => @booking_for(coupling.piece) == booking_id)
}

pub data LegIndexes {
  road: store.Index<(Text, Text, Moment)>,
  piece: store.Index<(Text, Moment)>,
  fetches_for: store.Index<Text>,  // the bookings whose empty trailers it pulls

  // Only legs with room, by the booking that it's kept for or "", `to`, `from`, Room and `departs`.
  room: store.Index<(Text, Text, Text, Text, Moment)>,
}

pub LegIndexes is store.Indexes<LegKey, Leg> {
  fn add_keys(edit self, _key: LegKey, leg: Leg) {
    (one_end, other_end) = road_key(leg.from, leg.to)
    @road.add((one_end, other_end, leg.departs))
    for piece in leg.train.pieces() { @piece.add_unique((piece, leg.departs)) }
    for trailer in leg.train.trailers {
      if trailer.cargo is :empty(booking_id) { @fetches_for.add(booking_id) }
    }

    if leg.train.room() is some(room) {
      @room.add((leg.train.room_kept_for() else "", leg.to, leg.from, room.name, leg.departs))
    }
  }
}

pub data Schedule {
  pieces: store.Table<Text, Piece> = store.Table(),                                      // by code
  bookings: store.Table<Text, Booking, store.InMemory, BookingIndexes> = store.Table(),  // by id
  runs: store.Table<Text, Run, store.InMemory, RunIndexes> = store.Table(),              // by id
  legs: store.Table<LegKey, Leg, store.InMemory, LegIndexes> = store.Table(),
}

pub Schedule is store.Tables

pub fn Schedule.has_same_bookings(self, before: Schedule) -> Bool {
  @bookings.all_changes(before.bookings, (_, _, _) => false)
    and @runs.all_changes(before.runs, (_, _, _) => false)
    and @legs.all_changes(before.legs, (_, _, _) => false)
}

// Whether this is `before` with one change's edits, as it is whenever the store runs the rules.
pub spec fn Schedule.is_edit_of(self, before: Schedule) -> Bool {
  @pieces.has_same_origin(before.pieces)
    and @bookings.has_same_origin(before.bookings)
    and @runs.has_same_origin(before.runs)
    and @legs.has_same_origin(before.legs)
}

// Whether each run that has a driver is as it was, but perhaps for its truck.
pub spec fn Schedule.gives_drivers_no_work(self, before: Schedule) -> Bool {
  every id: Text {
    if @runs.row(id) is some(run) and run.driver is not none {
      before.runs.row(id) is some(was) and run == Run { ..was, truck: run.truck }
    }
  }
}

// Whether the booking is as it was, but perhaps for which trailers carry its load.
pub spec fn Schedule.has_same_booking(self, before: Schedule, id: Text) -> Bool {
  if before.bookings.row(id) is some(was) {
    @bookings.row(id) is some(booking)
      and identical(booking, Booking { ..was, trailers: booking.trailers })
      and booking.trailers.size == was.trailers.size
  } else {
    @bookings.row(id) is none
  }
}

pub spec fn Schedule.keeps_bookings_and_runs(self, before: Schedule) -> Bool {
  identical(@bookings, before.bookings) and identical(@runs, before.runs)
}

// Where a piece stands, and when it gets there.
pub data Place { depot: Text, since: Moment }

pub fn Leg.end(self) -> Place { Place { depot: @to, since: @arrives } }

pub fn Leg.can_start_from(self, place: Place) -> Bool {
  place.depot == @from and place.since <= @departs
}

// Where the piece will be left once it has made every trip that's booked.
pub fn Schedule.final_place(self, code: Str) -> Place {
  for trip in @legs.all_by(it => it.piece).under(code).reversed() { return trip.value().end() }
  @first_place(code)
}

// Where the piece will be left by the trips that depart before `moment`.
pub fn Schedule.place_before(self, code: Str, moment: Moment) -> Place {
  trip = @last_trip_before(code, moment) else return @first_place(code)
  trip.end()
}

pub fn Schedule.last_trip_before(self, code: Str, moment: Moment) -> Leg? {
  earlier = @legs.all_by(it => it.piece).under(code).before((code, moment))
  for trip in earlier.reversed() { return trip.value() }
  none
}

// The last trip that the piece has set out on by `now`.
pub fn Schedule.latest_trip(self, code: Str, now: Moment) -> (LegKey, Leg)? {
  begun = @legs.all_by(it => it.piece).under(code).through((code, now))
  for trip in begun.reversed() { return (trip.key(), trip.value()) }
  none
}

// The piece's first two trips that depart at `moment` or later, or as many as it has.
pub fn Schedule.next_trips(self, code: Str, moment: Moment) -> List<Leg> {
  @trips_from(code, moment).limit(2).values()
}

pub fn Schedule.next_trip(self, code: Str, moment: Moment) -> Leg? {
  for trip in @trips_from(code, moment) { return trip.value() }
  none
}

pub fn Schedule.has_trips(self, code: Str) -> Bool {
  @legs.all_by(it => it.piece).under(code).count() > 0
}

// The leg with this key, if the piece is in its train.
pub spec fn Schedule.trip(self, key: LegKey, code: Text) -> Leg? {
  if @legs.row(key) is some(leg) and leg.train.has(code) { leg } else { none }
}

// Whether these three lookups give what their names say. The prover can't follow a walk of this
// index, so proofs take this for granted, and schedule.tests compares the lookups with a full scan.
pub spec fn Schedule.finds_trips(self) -> Bool {
  every code: Text {
    (if @has_trips(code) returns found {
      found == any key: LegKey { @trip(key, code) is not none }
    })
      and every moment: Moment {
        (if @last_trip_before(code, moment) returns found { @is_last_before(code, moment, found) })
          and (if @next_trips(code, moment) returns found { @are_next_two(code, moment, found) })
      }
  }
}

pub spec fn Schedule.is_last_before(self, code: Text, moment: Moment, found: Leg?) -> Bool {
  (if found is some(last) {
    last.departs < moment and any key: LegKey { @trip(key, code) == last }
  })
    and every key: LegKey {
      if @trip(key, code) is some(leg) and leg.departs < moment {
        found is some(last) and leg.departs <= last.departs
      }
    }
}

pub spec fn Schedule.are_next_two(self, code: Text, moment: Moment, found: [Leg]) -> Bool {
  (every leg in found {
    moment <= leg.departs and any key: LegKey { @trip(key, code) == leg }
  })
    and every key: LegKey {
      if @trip(key, code) is some(leg) and moment <= leg.departs {
        found.size >= 1 and found[0].departs <= leg.departs and every other: LegKey {
          if other != key
              and @trip(other, code) is some(earlier)
              and moment <= earlier.departs <= leg.departs {
            found.size == 2 and found[1].departs <= leg.departs
          }
        }
      }
    }
}

fn Schedule.first_place(self, code: Str) -> Place {
  piece = @pieces.get(code) else panic("only the fleet's pieces make trips")
  Place { depot: piece.first_depot, since: Moment.epoch() }
}

// The piece's trips that depart at `moment` or later, in order.
pub fn Schedule.trips_from(
  self,
  code: Str,
  moment: Moment,
) -> store.Iter<LegKey, Leg, store.InMemory, store.ByIndex<(Text, Moment)>> {
  @legs.all_by(it => it.piece).under(code).from((code, moment))
}

pub fn Schedule.booking(self, id: Str) -> Booking {
  @bookings.get(id) else panic("bookings are never removed")
}

pub fn Schedule.is_canceled(self, id: Str) -> Bool { @bookings.get(id)?.is_canceled == true }

pub fn Schedule.is_out_of_service(self, code: Str) -> Bool {
  @pieces.read(code, piece => piece.is_in_service) == false
}

pub fn Schedule.run(self, id: Str) -> Run {
  @runs.get(id) else panic("a booking lists its own runs")
}

pub fn Schedule.leg(self, key: LegKey) -> Leg {
  @legs.get(key) else panic("the key came from this schedule")
}

pub fn Schedule.legs_of(self, run_id: Str) -> List<Leg> { @legs.all().under(run_id).values() }

// Adds a leg to the end of a run, or begins the run with it.
pub fn Schedule.add_leg(edit self, run_id: Str, take leg: Leg) {
  so_far = @runs.get(run_id)
  if so_far?.driver is not none { panic("a run is planned before it's given a driver") }
  departs = so_far?.departs else leg.departs
  @runs.put(run_id, Run {
    booking: leg.booking,
    truck: leg.train.truck,
    departs,
    arrives: leg.arrives,
  })

  @legs.insert((run_id, @legs.count_under(run_id)), leg)
}

// The driver's runs that end after `moment`, in order.
pub fn Schedule.driver_runs(
  self,
  driver: Str,
  moment: Moment,
) -> store.Iter<Text, Run, store.InMemory, store.ByIndex<(Text, Moment)>> {
  @runs.all_by(it => it.driver).under(driver).after((driver, moment))
}

// The legs on a road that haven't left yet.
pub fn Schedule.upcoming_on(self, ends: (Text, Text), now: Moment) -> List<(LegKey, Leg)> {
  @legs.all_by(it => it.road).under(ends).after((ends.0, ends.1, now)).to_list()
}

// The booking's legs, and those that pull its empty trailers, that haven't left yet. They're in
// order of departure.
pub fn Schedule.upcoming_for(self, id: Text, now: Moment) -> List<(LegKey, Leg)> {
  var legs = @booking(id).run_ids.flat_map(run_id => @legs.all().under(run_id).to_list())
  for (key, leg) in @legs.all_with_key(it => it.fetches_for, id).to_list() {
    if leg.booking != id { legs.push((key, leg)) }
  }

  legs.retain(((_, leg)) => not leg.has_left(now))
  legs.sort_by(((_, leg)) => leg.departs)
  legs
}

// Gives the road's upcoming trains its new limit, and returns the legs that are too long for it.
pub fn Schedule.apply_limit(edit self, ends: (Text, Text), limit: Limit, now: Moment) -> List<Leg> {
  var too_long = List<Leg>()
  for (key, leg) in @upcoming_on(ends, now) {
    if leg.train.limit == limit { continue }
    match leg.train.with_limit(limit) {
      some(train) => @legs.put(key, Leg { ..leg, train })
      none => too_long.push(leg)
    }
  }

  too_long
}
