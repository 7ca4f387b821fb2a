// Looks for a way to end a draft's shortfalls without taking any booking off.
import ./draft { Draft, Unit }

// What a search may change.
pub type Scope =
  | turn(Int)  // up to this turn, the empty trailers that are left off or need a spare
  | empties    // any empty trailer
  | all        // those, and which of the stranded bookings are put back

// It gives up once the draft has taken `last_step`. It leaves alone the units in `fixed`.
pub data Search { scope: Scope, last_step: Int, fixed: Set<Unit> = Set() }

// Returns whether it found a way. If not, the draft is as it was.
pub fn Search.run(edit self, edit draft: Draft) -> Bool {
  remedies = @fewest_remedies(edit draft) else return true

  // A remedy that has failed stays fixed while the others are tried, since every way that has it
  // has been seen.
  start = draft.checkpoint()
  var is_found = false
  for unit in remedies {
    if is_found or draft.steps >= @last_step { break }
    @fixed.add(unit)
    if draft.is_going(unit) { draft.take_off(unit) } else { draft.put_back(unit) }

    // allow(may-not-terminate): each call fixes another unit.
    is_found = @run(edit draft)
    if not is_found { draft.undo_to(start) }
  }

  for unit in remedies { @fixed.swap_remove(unit) }
  is_found
}

// Every shortfall has to end, so it's quickest to begin with the hardest. Returns its remedies, or
// none if there's no shortfall.
fn Search.fewest_remedies(self, edit draft: Draft) -> List<Unit>? {
  shortfalls = if @scope is :turn(last) { draft.shortfalls(last) } else { draft.shortfalls() }
  var fewest: List<Unit>? = none
  for shortfall in shortfalls {
    var remedies = draft.remedies(shortfall)
    remedies.retain(unit => @may_change(draft, unit))
    if remedies.is_empty() { return remedies }
    if fewest is not some(other) or remedies.size < other.size { fewest = remedies }
  }

  var remedies = try fewest
  remedies.sort_by(unit => order_of_trying(draft, unit))
  remedies.dedup()
  remedies
}

// Empties are tried before bookings, which are only ever put back. The first booking is the first
// to be put back, and the last to lose an empty trailer.
fn order_of_trying(draft: Draft, unit: Unit) -> (Int, Int, Int) {
  match unit {
    :empty(empty) => {
      turn = empty.booking.turn
      (0, if empty.is_going { -turn } else { turn }, Int(empty))
    }
    :booking(booking) => (1, booking.turn, 0)
  }
}

fn Search.may_change(self, draft: Draft, unit: Unit) -> Bool {
  is_in_scope = match @scope {
    :turn(last) => unit is :empty(empty)
      and empty.booking.turn <= last
      and (not empty.is_going or empty.stints.any(stint => stint.trial.lacks_piece))
    :empties => unit is :empty(_)
    :all => unit is not :booking(booking) or booking != draft.canceled
  }

  is_in_scope and not @fixed.has(unit)
}
