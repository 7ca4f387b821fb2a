// A draft of the schedule, in which it costs little to take a booking or an empty trailer off, put
// it back, and see where spares would run short. It reads a booking only once a change touches it.
//
// Trips keep the codes that they were booked with. Where one doesn't start at the end of the one
// before, the piece is spare where it was left, and the later trip needs a stand-in.
//
// settlement.stet says how the rounds, the search and the rescue use it.
part draft/reading, draft/remedies, draft/units, draft/writing

import ./cancellation { Loss }
import ./piece { Kind }
import ./schedule { LegKey, Schedule }
import ./sorted_list
import ./stand_ins { Spare, StandIns }
import ./stock { Shortfall, Stock, Vacancy }

pub type Draft {
  booked: read Schedule,
  now: Moment,
  loss: Loss,
  pub readonly canceled: BookingId? = none,

  pub readonly bookings: List<DraftBooking> = [],
  pub readonly empties: List<Empty> = [],
  pub readonly stints: List<Stint> = [],
  pieces: List<Itinerary> = [],
  yards: List<Yard> = [],
  booking_ids: Map<Text, BookingId> = Map(),
  piece_ids: Map<Text, PieceId> = Map(),
  yard_ids: Map<(Text, Kind), YardId> = Map(),

  withheld: List<StintId> = [],
  maybe_short: Set<YardId> = Set(),
  pub readonly in_doubt: List<BookingId> = [],  // the bookings that have ever lacked a piece
  history: List<Unit> = [],                     // each that was taken off or put back, in order
  pub readonly steps: Int = 0,                  // the work so far, which is the same on any machine
}

pub type BookingId = index of Draft.bookings
pub type EmptyId = index of Draft.empties
pub type StintId = index of Draft.stints
pub type PieceId = index of Draft.pieces
pub type YardId = index of Draft.yards

// A piece's trips in a row in one booking's own trains, or its trip as an empty or an empty's
// dolly. All but its `trial` is as it was booked.
//
// A piece's first stint stands for all its trips that have left. It can't be taken off, and so it
// has no `unit`.
pub data Stint {
  piece: PieceId,
  unit: Unit?,
  from: YardId,
  to: YardId,
  needed_at: Moment,
  departs: Moment,
  arrives: Moment,

  // A dolly that has only empty trailers ahead of it also needs one of those to go.
  behind: List<EmptyId> = [],

  neighbors: Neighbors = Neighbors {},
  trial: Trial,
}

// The piece's stints just before and after one, whether or not they're made.
pub data Neighbors { previous: StintId? = none, next: StintId? = none, are_read: Bool = false }

// How a stint fares in what's being tried.
pub data Trial {
  // These follow from which units are going.
  is_made: Bool = true,
  lacks_piece: Bool = false,   // whether it has a vacancy where it starts
  leaves_spare: Bool = false,  // whether its piece is spare where it ends
  is_out_of_service: Bool,     // whether the piece that makes it is, and so is finishing its job

  // These are set by `withhold` and `set_lending`.
  is_withheld: Bool = false,  // whether its piece can't be spare afterwards
  lends_piece: Bool = false,  // whether it takes a spare even if its own piece is there
}

// `made` has the stints that have been read and are made, in order of departure. A piece that's out
// of service makes none from `stops_at` on.
data Itinerary { code: Text, made: List<(Moment, StintId)>, free_from: Moment, stops_at: Moment? }

// One kind of piece at one depot. `arrivals` has the stints that end here and have been read, made
// or not, in order of time.
data Yard { stock: Stock = Stock(), arrivals: List<(Moment, StintId)> = [] }

// It begins with just the loss taken off.
pub fn Draft.new(booked: Schedule, loss: Loss, now: Moment) -> Draft {
  var draft = Draft { booked, now, loss }
  match loss {
    :booking(id) => {
      canceled = draft.booking_id(id)
      draft.canceled = canceled
      draft.take_off(:booking(canceled))
    }
    :piece(code) => if draft.first_stint_given_up(code) is some(stint) { draft.rejoin(stint) }
  }

  if not draft.in_doubt.is_empty() { draft.read_fleet() }
  draft
}

// ## Changes

pub fn Draft.take_off(edit self, unit: Unit) {
  require @is_going(unit)

  @history.push(unit)
  @set_going(unit, false)
}

pub fn Draft.put_back(edit self, unit: Unit) {
  require not @is_going(unit)

  @history.push(unit)
  @set_going(unit, true)
}

pub type Checkpoint { history_size: Size }

pub fn Draft.checkpoint(self) -> Checkpoint { Checkpoint { history_size: @history.size } }

// Undoes each `take_off` and `put_back` since then, but no lending or withholding.
pub fn Draft.undo_to(edit self, checkpoint: Checkpoint) {
  while @history.size > checkpoint.history_size and @history.pop() is some(unit) {
    @set_going(unit, not @is_going(unit))
  }
}

fn Draft.set_going(edit self, unit: Unit, is_going: Bool) {
  match unit {
    :booking(booking) => {
      @read_with_guests(booking)
      booking.is_going = is_going
      for i in 0..booking.stints.size { @update(booking.stints[i]) }
    }
    :empty(empty) => {
      empty.is_going = is_going
      for i in 0..empty.stints.size { @update(empty.stints[i]) }
    }
  }
}

// Makes or drops the stint, according to which units are now going.
fn Draft.update(edit self, stint: StintId) {
  is_made = @blocker_of(@unit_of(stint)) is none
    and (stint.behind.is_empty() or stint.behind.any(empty => empty.is_going))
  if is_made == stint.trial.is_made { return }

  @read_neighbors(stint)
  stint.trial.is_made = is_made
  if is_made {
    sorted_list.add(edit stint.piece.made, (stint.departs, stint))
  } else {
    sorted_list.remove(edit stint.piece.made, (stint.departs, stint))
  }

  @rejoin(stint)
}

// Keeps the pieces that are waiting for a booking from becoming spare, until they're released.
pub fn Draft.withhold(edit self, booking: BookingId) {
  @read_with_guests(booking)
  for stint in copy booking.stints {
    if not stint.trial.is_made or stint.trial.lacks_piece { continue }
    @read_neighbors(stint)
    before = @made_before(stint)
    if not before.trial.is_withheld { @withheld.push(before) }
    before.trial.is_withheld = true
  }
}

pub fn Draft.release_withheld(edit self) {
  for stint in replace(edit @withheld, []) {
    stint.trial.is_withheld = false
    if stint.trial.is_made { @join_to_next(stint) }
  }
}

// A stint that lends its piece leaves it spare for other trains, and takes a spare itself.
pub fn Draft.set_lending(edit self, stint: StintId, lends_piece: Bool) {
  stint.trial.lends_piece = lends_piece
  if stint.trial.is_made { @rejoin(stint) }
}

// ## Joins

// Looking at one vacancy or one arrival is a step, and this takes about as long as twenty.
const steps_to_rejoin = 20

// Taking a stint off or putting it back only changes the joins on each side of it.
fn Draft.rejoin(edit self, stint: StintId) {
  @read_neighbors(stint)
  @steps += steps_to_rejoin
  @join_to_next(@made_before(stint))
  if stint.trial.is_made {
    @join_to_next(stint)
  } else {
    @set_lacking(stint, false)
    @set_spare(stint, false)
  }
}

fn Draft.made_before(self, stint: StintId) -> StintId {
  made = stint.piece.made
  made[made.partition_point(it => it.0 < stint.departs) - 1].1
}

fn Draft.made_after(self, stint: StintId) -> StintId? {
  made = stint.piece.made
  made.get(made.partition_point(it => it.0 <= stint.departs))?.1
}

// Works out whether the piece goes on from one stint to the next that's made.
fn Draft.join_to_next(edit self, before: StintId) {
  may_be_spare = not before.trial.is_out_of_service and not before.trial.is_withheld
  stint = @made_after(before) else return @set_spare(before, may_be_spare)
  goes_on = before.to == stint.from
    and not (stint.trial.lends_piece and may_be_spare)
    and not (before.trial.is_out_of_service and not @is_last_job(stint.piece, stint.departs))
  @set_spare(before, may_be_spare and not goes_on)
  @set_lacking(stint, not goes_on)

  if stint.trial.is_out_of_service != (goes_on and before.trial.is_out_of_service) {
    stint.trial.is_out_of_service = not stint.trial.is_out_of_service
    @read_neighbors(stint)

    // allow(may-not-terminate): each call is a stint further on in one job.
    @join_to_next(stint)
  }
}

// Whether a trip is part of the job that a piece finishes once it's out of service.
fn Draft.is_last_job(self, piece: PieceId, departs: Moment) -> Bool {
  piece.stops_at is some(stops) and departs < stops
}

fn Draft.set_spare(edit self, stint: StintId, leaves_spare: Bool) {
  if stint.trial.leaves_spare == leaves_spare { return }
  stint.trial.leaves_spare = leaves_spare
  spare = Spare { since: stint.arrives, code: stint.piece.code }
  if leaves_spare { return stint.to.stock.add_spare(spare) }

  stint.to.stock.remove_spare(spare)
  @maybe_short.add(stint.to)
}

fn Draft.set_lacking(edit self, stint: StintId, lacks_piece: Bool) {
  if stint.trial.lacks_piece == lacks_piece { return }
  stint.trial.lacks_piece = lacks_piece
  unit = @unit_of(stint)
  (booking, is_for_empty) = (@booking_of(unit), unit is :empty(_))
  vacancy = Vacancy { at: stint.needed_at, turn: booking.turn, is_for_empty, stint }
  if not lacks_piece { return stint.from.stock.remove_vacancy(vacancy) }

  stint.from.stock.add_vacancy(vacancy)
  @maybe_short.add(stint.from)
  if not booking.is_in_doubt and booking != @canceled { @in_doubt.push(booking) }
  booking.is_in_doubt = true
}

// ## Shortfalls

// Where the bookings up to `last_turn` lack spares. It only looks where something has changed since
// the last call, so `recount` any booking whose vacancies that call left out.
pub fn Draft.shortfalls(edit self, last_turn: Int = Int.max_value()) -> List<Shortfall> {
  var found = List<Shortfall>()
  for yard in @maybe_short.keys() {
    @steps += 1 + yard.stock.vacancies.size
    match yard.stock.shortfall(last_turn) {
      some(shortfall) => found.push(shortfall)
      none => @maybe_short.swap_remove(yard)
    }
  }

  found
}

pub fn Draft.recount(edit self, booking: BookingId) {
  for stint in booking.stints {
    if stint.trial.lacks_piece { @maybe_short.add(stint.from) }
  }
}
