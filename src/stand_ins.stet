// The stand-ins that have been chosen so far. Until they're applied, trips keep the codes that they
// were booked with, so it costs little to add one however many trips it takes over.
import ./recoupling { stays_coupled }
import ./schedule { Leg, LegKey, Run, Schedule }

// A piece that's free from `since` on. `code` is the one that its last trip was booked with, though
// a stand-in may make that trip.
pub data Spare is Ordered { since: Moment, code: Text }

// The piece in `spare` makes another's trips that depart at `from` or later.
data Handover { from: Moment, spare: Spare }

// Each missing piece's handovers are in order of time.
pub type StandIns { handovers: Map<Text, List<Handover>> = Map() }

pub fn StandIns.new() -> StandIns { StandIns {} }

fn count_before(handovers: [Handover], moment: Moment) -> Size {
  handovers.partition_point(handover => handover.from < moment)
}

pub fn StandIns.add(edit self, missing: Text, from: Moment, spare: Spare) {
  edit handovers = @handovers.get_or_insert(missing, [])
  handovers.insert(count_before(handovers, from), Handover { from, spare })
}

// The piece that will really be there.
pub fn StandIns.piece_in(self, take spare: Spare) -> Text {
  loop {
    handovers = @handovers.get(spare.code) else return spare.code
    last = handovers[..count_before(handovers, spare.since)].last() else return spare.code
    spare = last.spare
  }
}

pub spec fn is_same_run(after: Run?, before: Run?) -> Bool {
  if before is some(was) {
    after is some(run) and run == Run { ..was, truck: run.truck }
  } else {
    after is none
  }
}

pub spec fn is_same_leg(after: Leg?, before: Leg?) -> Bool {
  if before is some(was) {
    after is some(leg)
      and identical(leg, Leg { ..was, train: leg.train, recoupled: leg.recoupled })
      and leg.train.has_same_loads(was.train)
  } else {
    after is none
  }
}

// Puts the stand-ins in their trains, runs and bookings. Returns the bookings whose runs that
// changes, in order of departure.
pub fn StandIns.apply(self, edit schedule: Schedule, now: Moment) -> List<Text> {
  // It changes only which pieces go.
  claim every id: Text { schedule.has_same_booking(old schedule, id) }
  claim every id: Text {
    is_same_run(schedule.runs.row(id), (old schedule).runs.row(id))
  }

  claim every key: LegKey {
    is_same_leg(schedule.legs.row(key), (old schedule).legs.row(key))
  }

  new_codes = @new_codes(schedule)
  dropped = already_dropped(schedule, new_codes.keys(), now)
  var loaded_codes = Map<Text, Map<Text, Text>>()  // by booking
  for key, codes in new_codes {
    var leg = schedule.leg(key)
    edit loaded = loaded_codes.get_or_insert(leg.booking, Map())
    for missing, code in codes {
      if leg.train.has_loaded(missing) { loaded[missing] = code }
    }

    if codes.get(leg.train.truck) is some(truck) {
      _ = schedule.runs.update(key.0, run => run.truck = truck)
    }

    leg.train = leg.train.with_codes(codes)
    if dropped.get(key) is some(pieces) {
      leg.recoupled = leg.train.towed().filter(code => pieces.has(code))
    }

    schedule.legs.put(key, leg)
  }

  for id, codes in loaded_codes {
    _ = schedule.bookings.update(id, booking => {
      booking.trailers = booking.trailers.map(code => codes.get(code) else code)
    })
  }

  by_departure = loaded_codes.map((id, _) => (schedule.booking(id).load.departs, id)).sorted()
  by_departure.map(((_, id)) => id)
}

// For each of these legs whose truck is waiting to start it, the pieces that it dropped on
// arriving. That drop has to stay as it was made, whatever the leg's train becomes.
fn already_dropped(schedule: Schedule, keys: [LegKey], now: Moment) -> Map<LegKey, List<Text>> {
  var dropped = Map<LegKey, List<Text>>()
  for key in keys {
    previous_key = (key.0, key.1 - 1)
    if schedule.legs.read(previous_key, leg => leg.arrives <= now) != true { continue }
    previous = schedule.leg(previous_key)
    still_on = stays_coupled(schedule, previous, schedule.leg(key))
    dropped[key] = previous.train.towed().filter(piece => not still_on.has(piece))
  }

  dropped
}

// For each leg that changes, the pieces that it loses and those that replace them.
fn StandIns.new_codes(self, schedule: Schedule) -> Map<LegKey, Map<Text, Text>> {
  var by_leg = Map<LegKey, Map<Text, Text>>()
  for missing, handovers in @handovers {
    for i, handover in handovers {
      code = @piece_in(handover.spare)
      if code == missing { continue }
      var trips = schedule.trips_from(missing, handover.from)
      if handovers.get(i + 1) is some(next) { trips = trips.before((missing, next.from)) }
      for key in trips.keys() { by_leg.get_or_insert(key, Map())[missing] = code }
    }
  }

  by_leg
}
