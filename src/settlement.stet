// Finds stand-ins for the trains that would lack a piece, and the bookings that can't go at all.
//
// Taking a trip away can only break the join to that piece's next trip, so only the bookings with
// such a trip are looked at. They take turns in the order that they were booked, which is that of
// their ids. Going by time wouldn't do: a booking that's stranded late leaves its pieces where they
// began, and that may be just where an earlier trip needs them.
//
// A spare may be brought or freed by a later booking, whose turn is still to come. So the turns are
// taken again, with every spare given back and the stranded bookings trying again, until a whole
// round changes no train.
import ./jobs
import ./schedule { Leg, LegKey, Schedule }
import ./spares { Spare, Spares }
import ./stand_ins { StandIns, Stay, stay_before }
import ./train { Coupling }

// Bookings can hang on one another in a circle, so that each round undoes the last. So after the
// open rounds, what's been given up stays given up, until the rounds come to an end. Whoever is
// then stranded gets a last chance, with just the spares that are left.
type Phase = open | closed | last_chance

const open_rounds = 12

pub type Settlement {
  booked: read Schedule,  // as it was before anything was withdrawn
  now: Moment,
  phase: Phase = :open,
  rounds: Int = 0,
  stops_at: Map<Text, Moment> = Map(),  // when each piece that's out of service finishes its job
  in_doubt: Set<Text> = Set(),
  turns: Heap<Text> = Heap(),
  stranded: Set<Text> = Set(),
  spares: Spares = Spares(),
  pub readonly stand_ins: StandIns = StandIns(),
  picks: List<Pick> = [],           // this round's, in order
  takers: Map<Stay, Text> = Map(),  // the booking that made each of those picks

  // A booking may once take back the pieces that were picked while it was stranded. If it's
  // stranded again, it can't go without the booking that needs them, and so it then concedes them
  // for good.
  have_reclaimed: Set<Text> = Set(),
  is_reclaiming: Bool = false,
  conceded: Map<Text, List<Reserved>> = Map(),  // by the booking that may take them
}

// A spare, and the trip from which it stands in.
data Pick { spare: Spare, missing: Text, from: Moment }

// A piece that's waiting for one of its owner's trains.
data Reserved { spare: Spare, owner: Text }

pub fn Settlement.new(booked: Schedule, now: Moment) -> Settlement { Settlement { booked, now } }

// Takes a booking's trips out of `schedule` for good.
pub fn Settlement.cancel(edit self, edit schedule: Schedule, id: Text) {
  claim schedule.keeps_bookings_and_runs(old schedule)

  _ = @withdraw(edit schedule, id)
  @in_doubt.swap_remove(id)
}

// Has a piece that's now out of service give up the trips that follow its job.
pub fn Settlement.relieve(edit self, code: Text) {
  next = @booked.next_trip(code, jobs.job_end(@booked, code, @now)) else return
  @doubt(next.booking_for(code))
}

// Takes the trips that can't be made out of `schedule`, and returns the stranded bookings. The
// trips that are left join up once `stand_ins` has been applied.
pub fn Settlement.settle(edit self, edit schedule: Schedule) -> List<Text> {
  claim schedule.keeps_bookings_and_runs(old schedule)

  if @in_doubt.is_empty() { return [] }
  for (code, piece) in schedule.pieces.all().to_list() {
    if piece.is_retired { continue }
    if not piece.is_in_service { @stops_at[code] = jobs.job_end(@booked, code, @now) }
    @spares.add(Spare { kind: piece.kind, stay: Stay(code, schedule.final_place(code)) })
  }

  while @take_turns(edit schedule) {
    @rounds += 1
    if @rounds == open_rounds { @phase = :closed }
  }

  @phase = :last_chance
  while @give_last_chances(edit schedule) {}
  @stranded.keys().sorted()
}

pub fn Settlement.went_in_circles(self) -> Bool { @rounds >= open_rounds }

// ## Turns

// Returns whether it takes another round.
fn Settlement.take_turns(edit self, edit schedule: Schedule) -> Bool {
  @give_back(0)
  @spares.restock()
  @turns = Heap.of(@in_doubt.keys(), (a, b) => a < b)
  var last = Text(), has_changed = false
  while @turns.pop((a, b) => a < b) is some(id) {
    if id < last { continue }  // It came into doubt after its turn.
    if @take_turn(edit schedule, id) { has_changed = true }
    last = id
  }

  has_changed
}

// Returns whether it has changed anything that an earlier turn may have counted on.
fn Settlement.take_turn(edit self, edit schedule: Schedule, id: Text) -> Bool {
  (is_open, was_stranded) = (@phase == :open, @stranded.has(id))
  if was_stranded and not (is_open and @might_go(schedule, id)) { return false }

  had = schedule.upcoming_for(id, @now)
  if is_open { @restore(edit schedule, id, with_empties: true) }
  @is_reclaiming = false
  if @equip(edit schedule, id) {
    @stranded.swap_remove(id)
    if @is_reclaiming { @have_reclaimed.add(id) }
    return @is_reclaiming or schedule.upcoming_for(id, @now) != had
  }

  freed = @withdraw(edit schedule, id)
  if was_stranded { return false }

  // What it frees waits for the next round, so that the earliest booking gets the first choice.
  for spare in freed { @spares.set_aside(spare) }
  @stranded.add(id)
  true
}

// Returns whether any booking was saved, and so may bring a spare for another.
fn Settlement.give_last_chances(edit self, edit schedule: Schedule) -> Bool {
  @spares.restock()
  ids = @stranded.keys().sorted()
  for id in ids {
    if not @might_go(schedule, id) { continue }
    @pin_later_trips(schedule, id)

    // Its empty trailers may take away a piece that one of its own trains needs.
    has_empties = @booked.legs.count_by(it => it.fetches_for, id) > 0
    is_saved = @put_back(edit schedule, id, with_empties: true)
      or (has_empties and @put_back(edit schedule, id, with_empties: false))
    if is_saved { @stranded.swap_remove(id) }
  }

  @stranded.size < ids.size
}

// Has the trips that follow a stranded booking's keep the pieces that they now have, even if it
// goes.
fn Settlement.pin_later_trips(edit self, schedule: Schedule, id: Text) {
  for (_, leg) in @booked.upcoming_for(id, @now) {
    for Coupling { piece, kind, .. } in leg.couplings_for(id) {
      next = schedule.next_trip(piece, leg.arrives) else continue
      if @stand_ins.has(piece, next.departs) { continue }
      spare = Spare { kind, stay: stay_before(schedule, piece, next.departs) }
      @pick(next.booking_for(piece), Pick { spare, missing: piece, from: next.departs })
    }
  }
}

// Returns whether the stranded booking could go. If not, it's withdrawn again.
fn Settlement.put_back(edit self, edit schedule: Schedule, id: Text, with_empties: Bool) -> Bool {
  @restore(edit schedule, id, with_empties)
  can_go = @equip(edit schedule, id)
  if not can_go { _ = @withdraw(edit schedule, id) }
  can_go
}

// A quick look at a stranded booking's first train, which saves putting back most of them.
fn Settlement.might_go(edit self, schedule: Schedule, id: Text) -> Bool {
  var has_empties = false
  for (key, leg) in @booked.upcoming_for(id, @now) {
    if leg.booking != id {
      has_empties = has_empties or schedule.legs.has(key)
      continue
    }

    earlier_picks = @picks.size
    pieces: List<Text> = if has_empties { [leg.train.truck] } else { leg.train.own_pieces() }
    is_supplied = @supply(schedule, id, leg, pieces)
    @give_back(earlier_picks)
    return is_supplied
  }

  panic("a booking is only stranded by a train that hasn't left")
}

// ## Stand-ins

// Returns whether the booking's own trains can have all their pieces. If not, it keeps no spare.
fn Settlement.equip(edit self, edit schedule: Schedule, id: Text) -> Bool {
  earlier_picks = @picks.size
  for (key, leg) in schedule.upcoming_for(id, @now) {
    if leg.booking == id and not @supply(schedule, id, leg, leg.train.own_pieces()) {
      @give_back(earlier_picks)
      return false
    }

    // These go from front to back, since a trailer that becomes the first needs no dolly.
    var going = copy leg
    for trailer in leg.train.empties_for(id) {
      pieces = going.train.towed().filter(it => going.train.empty_trailer_with(it)?.code == trailer)
      if @supply(schedule, id, going, pieces) { continue }
      going = going.without([trailer])
      _ = @put_leg(edit schedule, key, copy going)
    }
  }

  true
}

// Finds stand-ins for all of these pieces that the leg would lack, or else for none.
fn Settlement.supply(edit self, schedule: Schedule, id: Text, leg: Leg, pieces: [Text]) -> Bool {
  earlier_picks = @picks.size
  for coupling in leg.train.couplings() {
    missing = coupling.piece
    if not pieces.has(missing) or @keep(schedule, id, leg, coupling) { continue }
    spare = @find_spare(schedule, leg, coupling) else {
      @give_back(earlier_picks)
      return false
    }

    @pick(id, Pick { spare, missing, from: leg.departs })
  }

  true
}

fn Settlement.pick(edit self, id: Text, take pick: Pick) {
  @stand_ins.add(pick.missing, pick.from, pick.spare.stay)
  @takers[pick.spare.stay] = id
  @picks.push(pick)
}

// Undoes all but the first `count` picks.
fn Settlement.give_back(edit self, count: Size) {
  for Pick { spare, missing, from } in @picks.split_off(count) {
    @stand_ins.remove(missing, from)
    _ = @takers.swap_remove(spare.stay)
    @spares.add(spare)
  }
}

// Returns whether the leg can keep the piece that it was booked with.
fn Settlement.keep(edit self, schedule: Schedule, id: Text, leg: Leg, coupling: Coupling) -> Bool {
  Coupling { piece: code, kind, .. } = coupling
  place = schedule.place_before(code, leg.departs)
  stay = Stay(code, place)
  if not leg.can_start_from(place) { return false }
  if @stop_time(stay) is some(stops) and stops <= leg.departs { return false }

  taker = @takers.get(stay) else return true
  if taker == id or @phase != :open { return false }
  if @have_reclaimed.has(id) {
    reserved = Reserved { spare: Spare { kind, stay }, owner: id }
    @conceded.get_or_insert(taker, []).push_unique(reserved)
    return false
  }

  @is_reclaiming = true
  true
}

// When the piece has to stop, if it's out of service. After that, its trips are another's.
fn Settlement.stop_time(self, stay: Stay) -> Moment? {
  stops = try @stops_at.get(stay.code)
  if stay.since <= stops and @stand_ins.piece_in(stay) == stay.code { stops } else { none }
}

fn Settlement.find_spare(edit self, schedule: Schedule, leg: Leg, missing: Coupling) -> Spare? {
  // A load's trailers are all loaded by its departure time, even those for a later train.
  needed_at = if missing.cargo == :loaded {
    schedule.booking(leg.booking).load.departs
  } else {
    leg.departs
  }

  while @spares.best(leg.from, missing.kind, needed_at, @stand_ins) is some(spare) {
    if @is_available(schedule, spare.stay) and @owner_of(schedule, spare.stay) is none {
      return spare
    }

    @spares.set_aside(spare)
  }

  for Reserved { spare, owner } in @last_resorts(schedule, leg, leg.booking_for(missing.piece)) {
    stay = spare.stay
    fits = spare.kind == missing.kind and stay.depot == leg.from and stay.since <= needed_at
    if fits and @is_available(schedule, stay) and @owner_of(schedule, stay) == owner {
      return spare
    }
  }

  none
}

// The pieces that the booking may take for this leg if none is spare.
fn Settlement.last_resorts(self, schedule: Schedule, leg: Leg, id: Text) -> List<Reserved> {
  // The owner of a conceded piece has a later turn, in which to find another.
  if @phase != :last_chance { return @conceded.get(id) else [] }

  // Those for its own later trains would be spare if it were stranded.
  schedule.upcoming_for(id, leg.departs).flat_map(((_, later)) => {
    couplings: List<Coupling> = if later.from == leg.from { later.couplings_for(id) } else { [] }
    couplings.map(coupling => {
      stay = stay_before(schedule, coupling.piece, later.departs)
      Reserved { spare: Spare { kind: coupling.kind, stay }, owner: id }
    })
  })
}

// The booking that the piece is waiting for. One that can't make its next trip has none, since it
// loses that trip whether or not another stands in.
fn Settlement.owner_of(self, schedule: Schedule, stay: Stay) -> Text? {
  next = try schedule.next_trip(stay.code, stay.since)
  if next.from != stay.depot or @stand_ins.has(stay.code, next.departs) { return none }
  next.booking_for(stay.code)
}

// Whether the piece will be there, in service, not yet picked, and not partway through a load's
// job.
fn Settlement.is_available(self, schedule: Schedule, stay: Stay) -> Bool {
  if stay != stay_before(schedule, stay.code, stay.since) { return false }
  if @takers.has(stay) or @stop_time(stay) is not none { return false }

  brought_by = @booked.last_trip_before(stay.code, stay.since) else return true
  next = jobs.next_leg(@booked, stay.code, brought_by.departs) else return true
  next.train.fetched_for(stay.code) is not none
}

// ## Trips

// Removes the booking's legs, and the empty trailers that were added for it, unless they've left.
// Returns the pieces that this may have freed.
fn Settlement.withdraw(edit self, edit schedule: Schedule, id: Text) -> List<Spare> {
  var freed = List<Spare>()
  for (key, leg) in schedule.upcoming_for(id, @now) {
    rest: Leg? = if leg.booking == id { none } else { leg.without(leg.train.empties_for(id)) }
    freed += @put_leg(edit schedule, key, rest)
  }

  freed
}

// Puts back the booking's legs, and perhaps its empty trailers on the trains that are going.
fn Settlement.restore(edit self, edit schedule: Schedule, id: Text, with_empties: Bool) {
  for (key, leg) in @booked.upcoming_for(id, @now) {
    going = schedule.legs.get(key)
    if going is none and leg.booking != id { continue }
    left_off = leg.train.trailers.filter(trailer => {
      is_wanted = trailer.cargo == :loaded or (with_empties and trailer.cargo == :empty(id))
      not is_wanted and going?.train.trailers.has(trailer) != true
    })

    restored = leg.without(left_off.map(trailer => trailer.code))
    if going != restored { _ = @put_leg(edit schedule, key, restored) }
  }
}

// Adds, replaces or removes a leg. Each piece that it gains or loses may be missed at its next
// trip, or be spare in one of the stays that this returns.
fn Settlement.put_leg(
  edit self,
  edit schedule: Schedule,
  key: LegKey,
  new_leg: Leg?,
) -> List<Spare> {
  had = schedule.legs.get(key)?.train.pieces() else []
  has = new_leg?.train.pieces() else []
  if new_leg is some(leg) { schedule.legs.put(key, leg) } else { schedule.legs.remove(key) }

  leg = @booked.leg(key)
  var found = List<Spare>()
  for Coupling { piece, kind, .. } in leg.train.couplings() {
    if had.has(piece) == has.has(piece) { continue }
    found.push(Spare { kind, stay: stay_before(schedule, piece, leg.departs) })
    if has.has(piece) { found.push(Spare { kind, stay: Stay(piece, leg.end()) }) }
    if schedule.next_trip(piece, leg.arrives) is some(next) { @doubt(next.booking_for(piece)) }
    if new_leg is none and leg.booking_for(piece) != leg.booking { @doubt(leg.booking_for(piece)) }
  }

  for spare in found { @spares.add(spare) }
  found
}

fn Settlement.doubt(edit self, id: Text) {
  if @in_doubt.add(id) { @turns.push(id, (a, b) => a < b) }
}
