// Shares out the spares, by taking bookings and empty trailers off a draft until none is short.
//
// The bookings that lack a piece take turns, in the order that they were booked. Going by time
// wouldn't do: a booking that's stranded late leaves its pieces where they began, and that may be
// just where an earlier trip needs them.
//
// A spare may be brought or freed by a later booking, whose turn is still to come. So the turns are
// taken again, with the stranded bookings trying again, until a whole round changes nothing.
import ./draft { BookingId, Draft }
import ./search { Search }
import ./step_limits
import ./stock { Shortfall }

// Bookings can hang on one another in a circle, so that each round undoes the last.
const max_rounds = 24

type Rounds {
  // A booking may once take back the pieces that earlier ones took while it was stranded. If it's
  // stranded again, it can't go without them, and so from then on it looks for spares instead.
  have_reclaimed: Set<BookingId> = Set(),
}

// Returns whether the rounds came to rest. The draft has no shortfall after any of them.
pub fn run(edit draft: Draft) -> Bool {
  var rounds = Rounds {}
  for _ in 0..max_rounds {
    before = (draft.stranded(), draft.empties_left_off())
    rounds.take_turns(edit draft)
    draft.release_withheld()
    if draft.steps >= step_limits.rounds { break }
    if (draft.stranded(), draft.empties_left_off()) == before { return true }
  }

  false
}

fn Rounds.take_turns(edit self, edit draft: Draft) {
  var waiting = Heap<(Int, BookingId)>(), queued = 0, last_turn = 0
  loop {
    for booking in draft.in_doubt[queued..] {
      waiting.push((booking.turn, booking), (a, b) => a < b)
    }

    queued = draft.in_doubt.size
    (turn, booking) = waiting.pop((a, b) => a < b) else return
    if turn < last_turn { continue }  // It came into doubt after its turn.
    if booking.is_going or draft.steps < step_limits.rounds { @take_turn(edit draft, booking) }
    last_turn = turn
  }
}

// Puts back the booking and its empty trailers, and then takes off whatever has the least claim to
// a spare, until the bookings so far have enough.
fn Rounds.take_turn(edit self, edit draft: Draft, booking: BookingId) {
  (was_stranded, has_reclaimed) = (not booking.is_going, @have_reclaimed.has(booking))
  start = draft.checkpoint()
  for empty in copy booking.empties {
    if not empty.is_going { draft.put_back(:empty(empty)) }
  }

  if was_stranded { draft.put_back(:booking(booking)) }
  draft.recount(booking)
  while next_shortfall(edit draft, booking.turn) is some(shortfall) {
    if was_stranded and shortfall.loser.turn < booking.turn {
      if has_reclaimed and concede(edit draft, booking, shortfall) { continue }
      @have_reclaimed.add(booking)
    }

    loser = draft.unit_of(shortfall.loser.stint)
    if loser is :booking(stranded) {
      if rearrange_empties(edit draft, booking.turn) { return }

      // One that still can't go takes nothing from the others.
      if stranded == booking and was_stranded { return draft.undo_to(start) }

      // What it frees waits for the next round, so that the earliest booking gets the first choice.
      draft.withhold(stranded)
    }

    draft.take_off(loser)
  }
}

// The last booking gives way first. Its empties come off from front to back, since one that becomes
// the first needs no dolly.
fn next_shortfall(edit draft: Draft, last_turn: Int) -> Shortfall? {
  shortfalls = draft.shortfalls(last_turn)
  shortfalls.max_by(it => (it.loser.turn, it.loser.is_for_empty, -Int(it.loser.stint)))
}

// Has the booking give up a piece that's waiting for it in that yard. Returns whether it had one.
fn concede(edit draft: Draft, booking: BookingId, shortfall: Shortfall) -> Bool {
  waiting = booking.stints.filter(stint => {
    stint.from == shortfall.loser.stint.from
      and stint.trial.is_made
      and not stint.trial.lacks_piece
      and not stint.trial.lends_piece
  })

  draft.set_lending(waiting.last() else return false, true)
  true
}

// Returns whether all the bookings so far can go, if other empties take the spares or none does.
fn rearrange_empties(edit draft: Draft, last_turn: Int) -> Bool {
  if draft.steps >= step_limits.searches_in_rounds { return false }
  var search = Search {
    scope: :turn(last_turn),
    last_step: draft.steps + step_limits.one_search_in_rounds,
  }

  search.run(edit draft)
}
