// Reads pieces and bookings into a draft. Whatever hasn't been read is going as it was booked.
part of draft

import /src/jobs
import /src/schedule { Leg }
import /src/train { Coupling }

// Reads the pieces that nothing has touched, since each is spare once its trips are over.
pub fn Draft.read_fleet(edit self) {
  for (code, piece) in @booked.pieces.all().to_list() {
    if piece.can_be_spare() { _ = @piece_id(code) }
  }
}

// Reads every empty trailer that has yet to leave.
pub fn Draft.read_empties(edit self) {
  for row in @booked.legs.all_by(it => it.fetches_for) {
    if row.read(leg => leg.departs) > @now { @read(@unit_for(row.walk_key())) }
  }

  for i in 0..@stints.size {
    if @stints[i].unit.empty is not none { @read_neighbors(StintId(i)) }
  }
}

pub fn Draft.unit_for(edit self, id: Text) -> UnitId {
  if @unit_ids.get(id) is some(unit) { return unit }
  unit = UnitId(@units.size)
  @units.push(Unit { booking_id: id, turn: @booked.bookings.all().before(id).count() })
  @unit_ids[id] = unit
  unit
}

fn Draft.yard_id(edit self, depot: Text, kind: Kind) -> YardId {
  yard = @yard_ids.get_or_insert((depot, kind), YardId(@yards.size))
  if Int(yard) == @yards.size { @yards.push(Yard {}) }
  yard
}

fn Draft.piece_id(edit self, code: Text) -> PieceId {
  if @piece_ids.get(code) is some(known) { return known }
  piece = PieceId(@pieces.size)
  @piece_ids[code] = piece

  saved = @booked.pieces.get(code) else panic("only the fleet's pieces make trips")
  end = @booked.final_place(code)
  var stops_at: Moment? = if saved.is_in_service { none } else { end.since }
  if @loss == :piece(code) { stops_at = jobs.job_end(@booked, code, @now) }
  @pieces.push(Itinerary { code, made: [], free_from: end.since, stops_at })
  if stops_at != end.since {
    last_yard = @yard_id(end.depot, saved.kind)
    last_yard.stock.add_spare(Spare { since: end.since, code })
  }

  is_in_mid_job =
    jobs.next_leg(@booked, code, @now) is some(next) and next.train.fetched_for(code) is none
  start = @booked.place_before(code, @now + 1us)
  yard = @yard_id(start.depot, saved.kind)
  _ = @add(Stint {
    piece,
    from: yard,
    to: yard,
    needed_at: @now,
    departs: @now,
    arrives: start.since,
    booking: past,
    host: past,
    unit: past,
    trial: Trial { is_out_of_service: stops_at is not none, is_withheld: is_in_mid_job },
  })

  piece
}

fn Draft.add(edit self, take stint: Stint) -> StintId {
  id = StintId(@stints.size)
  stint.trial.leaves_spare =
    stint.arrives == stint.piece.free_from and not stint.trial.is_out_of_service
  for unit in stint.behind + [stint.booking, stint.host, stint.unit] {
    if unit.stints.last() != id { unit.stints.push(id) }
  }

  sorted_list.add(edit stint.piece.made, (stint.departs, id))
  sorted_list.add(edit stint.to.arrivals, (stint.arrives, id))
  @stints.push(stint)
  id
}

// After this, the unit has all the stints that hang on it.
fn Draft.read_with_guests(edit self, unit: UnitId) {
  @read(unit)
  for i in 0..unit.guests.size { @read(unit.guests[i]) }
}

// Reads the booking's stints, in order of departure and then from front to back.
fn Draft.read(edit self, booking: UnitId) {
  if booking.is_read or booking.empty is not none { return }
  booking.is_read = true
  id = copy booking.booking_id
  loaded_at = @booked.booking(id).load.departs

  var stints = List<Stint>(), last_own = Map<Text, Size>()  // by piece
  for (key, leg) in @booked.upcoming_for(id, @now) {
    var empties = List<UnitId>()
    for coupling in leg.train.couplings() {
      code = coupling.piece
      fetched_for = leg.train.fetched_for(code)
      if fetched_for == id {
        stints.push(@empty_stint(booking, key, leg, coupling, edit empties))
      } else if leg.booking != id {
        continue
      } else if fetched_for is some(other) {
        guest = @unit_for(other)
        booking.guests.push_unique(guest)
      } else if last_own.get(code) is some(i) and @continues(stints[i], leg) {
        stints[i].to = @yard_id(leg.to, coupling.kind)
        stints[i].arrives = leg.arrives
      } else {
        // A load's trailers are all loaded by its departure time, even those for a later train.
        needed_at = if coupling.cargo == :loaded { loaded_at } else { leg.departs }
        last_own[code] = stints.size
        stints.push(Stint { ..@stint_on(booking, leg, coupling), needed_at })
      }
    }
  }

  for stint in take stints { _ = @add(stint) }
}

// Whether the leg is the piece's next trip, and the piece doesn't go out of service in between.
fn Draft.continues(self, stint: Stint, leg: Leg) -> Bool {
  Stint { piece, arrives, .. } = stint
  piece.stops_at != arrives
    and (arrives == leg.departs or @booked.next_trip(piece.code, arrives)?.departs == leg.departs)
}

fn Draft.stint_on(edit self, booking: UnitId, leg: Leg, coupling: Coupling) -> Stint {
  piece = @piece_id(coupling.piece)
  Stint {
    piece,
    from: @yard_id(leg.from, coupling.kind),
    to: @yard_id(leg.to, coupling.kind),
    needed_at: leg.departs,
    departs: leg.departs,
    arrives: leg.arrives,
    booking,
    host: booking,
    unit: booking,
    trial: Trial { is_out_of_service: @is_last_job(piece, leg.departs) },
  }
}

// `empties` are the booking's on this leg so far.
fn Draft.empty_stint(
  edit self,
  booking: UnitId,
  key: LegKey,
  leg: Leg,
  coupling: Coupling,
  edit empties: List<UnitId>,
) -> Stint {
  // Each empty begins with its dolly, unless it's straight behind the truck.
  if coupling.kind == :dolly or empties.is_empty() {
    trailer = leg.train.empty_trailer_with(coupling.piece) else panic("it's being fetched")
    empties.push(UnitId(@units.size))
    booking.empties.push(UnitId(@units.size))
    @units.push(Unit {
      booking_id: booking.booking_id,
      turn: booking.turn,
      empty: (key, trailer.code),
    })
  }

  host = @unit_for(leg.booking)
  var stint = Stint { ..@stint_on(booking, leg, coupling), host, unit: empties[empties.size - 1] }
  if coupling.kind == :dolly and not leg.train.is_loaded() {
    stint.behind = empties[..empties.size - 1]
  }

  stint
}

// This comes before any change to a stint, so that its neighbors in `made` are its real ones.
fn Draft.read_neighbors(edit self, stint: StintId) {
  if stint.neighbors.are_read { return }
  stint.neighbors.are_read = true
  code = copy stint.piece.code
  if stint.neighbors.previous is none {
    if @booked.last_trip_before(code, stint.departs) is some(trip) and not trip.has_left(@now) {
      @read(@unit_for(trip.booking_for(code)))
    }

    @link(@made_before(stint), stint)
  }

  if stint.neighbors.next is none and @booked.next_trip(code, stint.arrives) is some(trip) {
    @read(@unit_for(trip.booking_for(code)))
    @link(stint, @made_after(stint) else panic("it has just been read"))
  }
}

fn Draft.link(edit self, stint: StintId, next: StintId) {
  stint.neighbors.next = next
  next.neighbors.previous = stint
}

// The first stint that follows the job of the piece that's being taken out of service.
fn Draft.first_stint_given_up(edit self, code: Text) -> StintId? {
  piece = @piece_id(code)
  trip = try @booked.next_trip(code, try piece.stops_at)
  @read(@unit_for(trip.booking_for(code)))
  piece.made.first_where(it => it.0 == trip.departs)?.1
}
