// Finds stand-ins for the trains that would lack a piece, and the bookings that can't go at all.
//
// Taking a trip away can only break the join to that piece's next trip, so only the bookings with
// such a trip are looked at. They take turns in the order that they were booked, which is that of
// their ids. Going by time wouldn't do: a booking that's stranded late leaves its pieces where they
// began, and that may be just where an earlier trip needs them.
//
// A spare may be brought by a later booking, whose turn is still to come. So the turns are taken
// again, with every spare given back, until a whole round changes no train.
import ./schedule { Leg, LegKey, Schedule }
import ./spares { Spare, Spares }
import ./stand_ins { StandIns, Stay }
import ./train { Coupling }

pub type Settlement {
  now: Moment,
  in_doubt: Set<Text> = Set(),
  turns: Heap<Text> = Heap(),
  stranded: Set<Text> = Set(),
  spares: Spares = Spares(),
  pub readonly stand_ins: StandIns = StandIns(),
  picks: List<Pick> = [],           // this round's, in order
  takers: Map<Stay, Text> = Map(),  // the booking that made each of those picks
}

// A spare, and the trip from which it stands in.
data Pick { spare: Spare, missing: Text, from: Moment }

pub fn Settlement.new(now: Moment) -> Settlement { Settlement { now } }

// Takes the trips that can't be made out of `schedule`, and returns the stranded bookings. The
// trips that are left join up once `stand_ins` has been applied.
pub fn Settlement.settle(edit self, edit schedule: Schedule) -> List<Text> {
  if @in_doubt.is_empty() { return [] }
  for (code, piece) in schedule.pieces.all().to_list() {
    if piece.is_retired { continue }
    @spares.add(Spare { kind: piece.kind, stay: Stay(code, schedule.final_place(code)) })
  }

  while @take_turns(edit schedule) {}
  @stranded.keys().sorted()
}

// ## Turns

// Returns whether it takes another round.
fn Settlement.take_turns(edit self, edit schedule: Schedule) -> Bool {
  @give_back(0)
  @spares.restock()
  @turns = Heap.of(@in_doubt.keys(), (a, b) => a < b)
  var last = Text(), has_changed = false
  while @turns.pop((a, b) => a < b) is some(id) {
    if id < last { continue }  // It came into doubt after its turn.
    if @take_turn(edit schedule, id) { has_changed = true }
    last = id
  }

  has_changed
}

// Returns whether any train has changed.
fn Settlement.take_turn(edit self, edit schedule: Schedule, id: Text) -> Bool {
  if @stranded.has(id) { return false }
  had = schedule.upcoming_for(id, @now)
  if not @equip(edit schedule, id) {
    @stranded.add(id)
    @withdraw(edit schedule, id)
  }

  schedule.upcoming_for(id, @now) != had
}

// ## Stand-ins

// Returns whether the booking's own trains can have all their pieces. If not, it keeps no spare.
fn Settlement.equip(edit self, edit schedule: Schedule, id: Text) -> Bool {
  earlier_picks = @picks.size
  for (key, leg) in schedule.upcoming_for(id, @now) {
    if leg.booking == id and not @supply(schedule, id, leg, leg.train.own_pieces()) {
      @give_back(earlier_picks)
      return false
    }

    // These go from front to back, since a trailer that becomes the first needs no dolly.
    var going = copy leg
    for trailer in leg.train.empties_for(id) {
      pieces = going.train.towed().filter(it => going.train.empty_trailer_with(it)?.code == trailer)
      if @supply(schedule, id, going, pieces) { continue }
      going.train = going.train.without([trailer])
      @put_leg(edit schedule, key, copy going)
    }
  }

  true
}

// Finds stand-ins for all of these pieces that the leg would lack, or else for none.
fn Settlement.supply(edit self, schedule: Schedule, id: Text, leg: Leg, pieces: [Text]) -> Bool {
  earlier_picks = @picks.size
  for coupling in leg.train.couplings() {
    missing = coupling.piece
    if not pieces.has(missing) or @is_there(schedule, leg, missing) { continue }
    spare = @find_spare(schedule, leg, coupling) else {
      @give_back(earlier_picks)
      return false
    }

    @stand_ins.add(missing, leg.departs, spare.stay)
    @takers[spare.stay] = id
    @picks.push(Pick { spare, missing, from: leg.departs })
  }

  true
}

// Undoes all but the first `keep` picks.
fn Settlement.give_back(edit self, keep: Size) {
  for Pick { spare, missing, from } in @picks.split_off(keep) {
    @stand_ins.remove(missing, from)
    _ = @takers.swap_remove(spare.stay)
    @spares.add(spare)
  }
}

fn Settlement.is_there(self, schedule: Schedule, leg: Leg, code: Text) -> Bool {
  place = schedule.place_before(code, leg.departs)
  leg.can_start_from(place) and not @takers.has(Stay(code, place))
}

fn Settlement.find_spare(edit self, schedule: Schedule, leg: Leg, missing: Coupling) -> Spare? {
  // A load's trailers are all loaded by its departure time, even those for a later train.
  needed_at = if missing.cargo == :loaded {
    schedule.booking(leg.booking).load.departs
  } else {
    leg.departs
  }

  loop {
    spare = try @spares.best(leg.from, missing.kind, needed_at, @stand_ins)
    if @is_spare(schedule, spare.stay) { return spare }
    @spares.set_aside(spare)
  }
}

fn Settlement.is_spare(self, schedule: Schedule, stay: Stay) -> Bool {
  is_brought = stay == Stay(stay.code, schedule.place_before(stay.code, stay.since))
  if not is_brought or @takers.has(stay) { return false }

  // A piece that can't make its next trip loses it, whether or not another stands in.
  schedule.next_trip(stay.code, stay.since)?.from != stay.depot
}

// ## Trips

// Removes the booking's legs, and the empty trailers that were added for it, unless they've left.
pub fn Settlement.withdraw(edit self, edit schedule: Schedule, id: Text) {
  for (key, leg) in schedule.upcoming_for(id, @now) {
    rest = Leg { ..leg, train: leg.train.without(leg.train.empties_for(id)) }
    @put_leg(edit schedule, key, if leg.booking == id { none } else { rest })
  }
}

// Replaces or removes a leg. A piece that it loses may be spare, or be missed at its next trip.
fn Settlement.put_leg(edit self, edit schedule: Schedule, key: LegKey, new_leg: Leg?) {
  was = schedule.leg(key)
  if new_leg is some(leg) { schedule.legs.put(key, leg) } else { schedule.legs.remove(key) }

  kept = new_leg?.train.pieces() else []
  for Coupling { piece, kind, .. } in was.train.couplings() {
    if kept.has(piece) { continue }
    @spares.add(Spare { kind, stay: Stay(piece, schedule.place_before(piece, was.departs)) })
    @doubt_next_trip(schedule, piece, was.arrives)
  }
}

fn Settlement.doubt_next_trip(edit self, schedule: Schedule, code: Text, moment: Moment) {
  leg = schedule.next_trip(code, moment) else return
  id = leg.booking_for(code)
  if @in_doubt.add(id) { @turns.push(id, (a, b) => a < b) }
}
