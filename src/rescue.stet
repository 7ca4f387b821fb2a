// Puts back the stranded bookings that can go along with all the kept ones. Taking turns misses
// those that can only go together, or only if other bookings' empty trailers are rearranged.
import ./draft { BookingId, Draft, EmptyId, Unit }
import ./search { Scope, Search }
import ./step_limits

// Returns whether it could try every way within `steps`. The draft has no shortfall before or
// after.
pub fn run(edit draft: Draft, steps: Int) -> Bool {
  for booking in draft.stranded() { loosen(edit draft, booking) }
  is_complete = search_for_each(edit draft, draft.steps + steps)
  restore_the_rest(edit draft)

  // An empty trailer that rides again may bring a spare, so the last word is the simple rule's.
  while not is_complete and give_last_chances(edit draft) { restore_the_rest(edit draft) }
  is_complete
}

// Lets a stranded booking come back asking as little as it can. It has no empty trailers, and its
// own pieces stay spare, as they are while it's stranded.
fn loosen(edit draft: Draft, booking: BookingId) {
  for stint in copy booking.stints {
    unit = draft.unit_of(stint)
    if draft.is_going(unit) { draft.take_off(unit) }
    if draft.booking_of(unit) == booking { draft.set_lending(stint, true) }
  }
}

// One pass is enough. If there's no way to add a booking, then there's none that adds it along with
// a later one, and so it stays fixed.
fn search_for_each(edit draft: Draft, last_step: Int) -> Bool {
  stranded = draft.stranded()
  if stranded.is_empty() { return true }
  draft.read_empties()

  var search = Search { scope: :all, last_step }, is_complete = true
  for booking in stranded {
    search.fixed.add(:booking(booking))
    search.last_step = min(draft.steps + step_limits.rescue_of_one_booking, last_step)

    // Trying it alone first keeps a large search from hiding an easy answer.
    for scope in [Scope.empties, Scope.all] {
      if booking.is_going or draft.steps >= search.last_step { break }
      search.scope = scope
      start = draft.checkpoint()
      draft.put_back(:booking(booking))
      if not search.run(edit draft) { draft.undo_to(start) }
    }

    if booking.is_going { stop_lending(edit draft, booking) }
    if not booking.is_going and draft.steps >= search.last_step { is_complete = false }
  }

  is_complete
}

// The simple rule: a booking goes if the spares will do for it alone, with all its empty trailers
// or with none. Returns whether any was saved, and so may bring a spare for another.
fn give_last_chances(edit draft: Draft) -> Bool {
  stranded = draft.stranded()
  for booking in stranded {
    empties = booking.empties.filter(it => has_a_train(draft, it)).map(it => Unit.empty(it))
    trains = Unit.booking(booking)
    try_putting_back(edit draft, empties + [trains])
    if not booking.is_going and not empties.is_empty() { try_putting_back(edit draft, [trains]) }
    if booking.is_going { stop_lending(edit draft, booking) }
  }

  stranded.any(booking => booking.is_going)
}

// Wherever that leaves no shortfall, a train has its own piece again, and an empty trailer rides.
fn restore_the_rest(edit draft: Draft) {
  for booking in copy draft.in_doubt {
    if booking.is_going { stop_lending(edit draft, booking) }
  }

  for empty in draft.empties_left_off() {
    if empty.booking.is_going and has_a_train(draft, empty) {
      try_putting_back(edit draft, [:empty(empty)])
    }
  }
}

// Gives the booking those of its own pieces that nobody else needs.
fn stop_lending(edit draft: Draft, booking: BookingId) {
  for stint in booking.stints.filter(it => it.trial.lends_piece) {
    if draft.booking_of(draft.unit_of(stint)) != booking { continue }
    draft.set_lending(stint, false)
    if not draft.shortfalls().is_empty() { draft.set_lending(stint, true) }
  }
}

// Whether an empty trailer's train goes, if the booking that it's fetched for does.
fn has_a_train(draft: Draft, empty: EmptyId) -> Bool {
  empty.host == empty.booking or empty.host.is_going
}

// Puts back all these units if that leaves no shortfall, or else none.
fn try_putting_back(edit draft: Draft, units: [Unit]) {
  start = draft.checkpoint()
  for unit in units { draft.put_back(unit) }
  if not draft.shortfalls().is_empty() { draft.undo_to(start) }
}
