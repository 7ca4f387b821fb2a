// Reads pieces and bookings into a draft. Whatever hasn't been read is going as it was booked.
part of draft

import /src/jobs
import /src/schedule { Leg }
import /src/train { Coupling }

// Reads the pieces that nothing has touched, since each is spare once its trips are over.
pub fn Draft.read_fleet(edit self) {
  for (code, piece) in @booked.pieces.all().to_list() {
    if piece.can_be_spare() { _ = @piece_id(code) }
  }
}

// Reads every empty trailer that has yet to leave.
pub fn Draft.read_empties(edit self) {
  for row in @booked.legs.all_by(it => it.fetches_for) {
    if row.read(leg => leg.departs) > @now { @read(@booking_id(row.walk_key())) }
  }

  for i in 0..@stints.size {
    if @stints[i].unit is some(:empty(_)) { @read_neighbors(StintId(i)) }
  }
}

// Saved ids sort in the order of booking.
fn Draft.booking_id(edit self, saved_id: Text) -> BookingId {
  if @booking_ids.get(saved_id) is some(known) { return known }
  booking = BookingId(@bookings.size)
  @bookings.push(DraftBooking { saved_id, turn: @booked.bookings.all().before(saved_id).count() })
  @booking_ids[saved_id] = booking
  booking
}

fn Draft.yard_id(edit self, depot: Text, kind: Kind) -> YardId {
  yard = @yard_ids.get_or_insert((depot, kind), YardId(@yards.size))
  if Int(yard) == @yards.size { @yards.push(Yard {}) }
  yard
}

fn Draft.piece_id(edit self, code: Text) -> PieceId {
  if @piece_ids.get(code) is some(known) { return known }
  piece = PieceId(@pieces.size)
  @piece_ids[code] = piece

  saved = @booked.pieces.get(code) else panic("only the fleet's pieces make trips")
  end = @booked.final_place(code)
  var stops_at: Moment? = if saved.is_in_service { none } else { end.since }
  if @loss == :piece(code) { stops_at = jobs.job_end(@booked, code, @now) }
  @pieces.push(Itinerary { code, made: [], free_from: end.since, stops_at })
  if stops_at != end.since {
    last_yard = @yard_id(end.depot, saved.kind)
    last_yard.stock.add_spare(Spare { since: end.since, code })
  }

  is_in_mid_job =
    jobs.next_leg(@booked, code, @now) is some(next) and next.train.fetched_for(code) is none
  start = @booked.place_before(code, @now + 1us)
  yard = @yard_id(start.depot, saved.kind)
  _ = @add(Stint {
    piece,
    unit: none,
    from: yard,
    to: yard,
    needed_at: @now,
    departs: @now,
    arrives: start.since,
    trial: Trial { is_out_of_service: stops_at is not none, is_withheld: is_in_mid_job },
  })

  piece
}

fn Draft.add(edit self, take stint: Stint) -> StintId {
  id = StintId(@stints.size)
  stint.trial.leaves_spare =
    stint.arrives == stint.piece.free_from and not stint.trial.is_out_of_service
  for empty in stint.behind { empty.stints.push(id) }
  match stint.unit {
    some(:booking(booking)) => booking.stints.push(id)
    some(:empty(empty)) => {
      empty.stints.push(id)
      empty.booking.stints.push(id)
      if empty.host != empty.booking { empty.host.stints.push(id) }
    }
    none => {}
  }

  sorted_list.add(edit stint.piece.made, (stint.departs, id))
  sorted_list.add(edit stint.to.arrivals, (stint.arrives, id))
  @stints.push(stint)
  id
}

// After this, the booking has all its `stints`.
fn Draft.read_with_guests(edit self, booking: BookingId) {
  @read(booking)
  for i in 0..booking.guests.size { @read(booking.guests[i]) }
}

// Reads the booking's stints, in order of departure and then from front to back.
fn Draft.read(edit self, booking: BookingId) {
  if booking.is_read { return }
  booking.is_read = true
  id = copy booking.saved_id
  loaded_at = @booked.booking(id).load.departs

  var stints = List<Stint>(), last_own = Map<Text, Size>()  // by piece
  for (key, leg) in @booked.upcoming_for(id, @now) {
    var empties = List<EmptyId>()
    for coupling in leg.train.couplings() {
      code = coupling.piece
      fetched_for = leg.train.fetched_for(code)
      if fetched_for == id {
        stints.push(@empty_stint(booking, key, leg, coupling, edit empties))
      } else if leg.booking != id {
        continue
      } else if fetched_for is some(other) {
        guest = @booking_id(other)
        booking.guests.push_unique(guest)
      } else if last_own.get(code) is some(i) and @continues(stints[i], leg) {
        stints[i].to = @yard_id(leg.to, coupling.kind)
        stints[i].arrives = leg.arrives
      } else {
        // A load's trailers are all loaded by its departure time, even those for a later train.
        needed_at = if coupling.cargo == :loaded { loaded_at } else { leg.departs }
        last_own[code] = stints.size
        stints.push(Stint { ..@stint_on(:booking(booking), leg, coupling), needed_at })
      }
    }
  }

  for stint in take stints { _ = @add(stint) }
}

// Whether the leg is the piece's next trip, and the piece doesn't go out of service in between.
fn Draft.continues(self, stint: Stint, leg: Leg) -> Bool {
  Stint { piece, arrives, .. } = stint
  piece.stops_at != arrives
    and (arrives == leg.departs or @booked.next_trip(piece.code, arrives)?.departs == leg.departs)
}

fn Draft.stint_on(edit self, unit: Unit, leg: Leg, coupling: Coupling) -> Stint {
  piece = @piece_id(coupling.piece)
  Stint {
    piece,
    unit,
    from: @yard_id(leg.from, coupling.kind),
    to: @yard_id(leg.to, coupling.kind),
    needed_at: leg.departs,
    departs: leg.departs,
    arrives: leg.arrives,
    trial: Trial { is_out_of_service: @is_last_job(piece, leg.departs) },
  }
}

// `empties` are the booking's on this leg so far.
fn Draft.empty_stint(
  edit self,
  booking: BookingId,
  key: LegKey,
  leg: Leg,
  coupling: Coupling,
  edit empties: List<EmptyId>,
) -> Stint {
  // Each empty begins with its dolly, unless it's straight behind the truck.
  if coupling.kind == :dolly or empties.is_empty() {
    trailer = leg.train.empty_trailer_with(coupling.piece) else panic("it's being fetched")
    empties.push(EmptyId(@empties.size))
    booking.empties.push(EmptyId(@empties.size))
    host = @booking_id(leg.booking)
    @empties.push(Empty { leg: key, trailer: trailer.code, booking, host })
  }

  var stint = @stint_on(:empty(empties[empties.size - 1]), leg, coupling)
  if coupling.kind == :dolly and not leg.train.is_loaded() {
    stint.behind = empties[..empties.size - 1]
  }

  stint
}

// This comes before any change to a stint, so that its neighbors in `made` are its real ones.
fn Draft.read_neighbors(edit self, stint: StintId) {
  if stint.neighbors.are_read { return }
  stint.neighbors.are_read = true
  code = copy stint.piece.code
  if stint.neighbors.previous is none {
    if @booked.last_trip_before(code, stint.departs) is some(trip) and not trip.has_left(@now) {
      @read(@booking_id(trip.booking_for(code)))
    }

    @link(@made_before(stint), stint)
  }

  if stint.neighbors.next is none and @booked.next_trip(code, stint.arrives) is some(trip) {
    @read(@booking_id(trip.booking_for(code)))
    @link(stint, @made_after(stint) else panic("it has just been read"))
  }
}

fn Draft.link(edit self, stint: StintId, next: StintId) {
  stint.neighbors.next = next
  next.neighbors.previous = stint
}

// The first stint that follows the job of the piece that's being taken out of service.
fn Draft.first_stint_given_up(edit self, code: Text) -> StintId? {
  piece = @piece_id(code)
  trip = try @booked.next_trip(code, try piece.stops_at)
  @read(@booking_id(trip.booking_for(code)))
  piece.made.first_where(it => it.0 == trip.departs)?.1
}
