// Puts back the stranded bookings that can go with the spares that the rounds have left.
import ./draft { Draft, StintId, UnitId }

// The draft has no shortage before or after.
pub fn run(edit draft: Draft) {
  for booking in draft.stranded() { loosen(edit draft, booking) }
  restore_the_rest(edit draft)

  // An empty trailer that rides again may bring a spare, so the last word is the simple rule's.
  while give_last_chances(edit draft) { restore_the_rest(edit draft) }
}

// Lets a stranded booking come back asking as little as it can. It has no empty trailers, and its
// own pieces stay spare, as they are while it's stranded.
fn loosen(edit draft: Draft, booking: UnitId) {
  for stint in copy booking.stints {
    unit = stint.unit
    if unit.is_going { draft.flip(unit) }
    if stint.booking == booking { draft.set_lending(stint, true) }
  }
}

// The simple rule: a booking goes if the spares will do for it alone, with all its empty trailers
// or with none. Returns whether any was saved, and so may bring a spare for another.
fn give_last_chances(edit draft: Draft) -> Bool {
  stranded = draft.stranded()
  for booking in stranded {
    empties = booking.empties.filter(unit => has_a_train(draft, unit))
    put_back(edit draft, empties + [booking])
    if not booking.is_going and not empties.is_empty() { put_back(edit draft, [booking]) }
  }

  stranded.any(booking => booking.is_going)
}

// Wherever that leaves no shortage, a train has its own piece again, and an empty trailer rides.
fn restore_the_rest(edit draft: Draft) {
  for i in 0..draft.stints.size {
    stint = StintId(i)
    if not (stint.lends_piece and stint.booking.is_going) { continue }
    draft.set_lending(stint, false)
    if not draft.shortages().is_empty() { draft.set_lending(stint, true) }
  }

  for unit in draft.left_off() {
    if unit.empty is not none and unit.stints[0].booking.is_going and has_a_train(draft, unit) {
      put_back(edit draft, [unit])
    }
  }
}

// Whether an empty trailer's train goes, if the booking that it's fetched for does.
fn has_a_train(draft: Draft, empty: UnitId) -> Bool {
  stint = empty.stints[0]
  stint.host == stint.booking or stint.host.is_going
}

// Puts back all these units if that leaves no shortage, or else none.
fn put_back(edit draft: Draft, units: [UnitId]) {
  earlier_flips = draft.flips.size
  for unit in units { draft.flip(unit) }
  if not draft.shortages().is_empty() { draft.undo(earlier_flips) }
}
