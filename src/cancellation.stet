// Cancels a booking or a piece's trips, along with the bookings that no stand-ins can then save.
import json { Json }
import ./schedule { Schedule }
import ./settlement
import ./step_limits

// A booking that's canceled, or a piece that's taken out of service.
pub type Loss = booking(Text) | piece(Text)

// `changed` has the kept bookings in whose runs a piece was replaced.
pub data Outcome is Json { stranded: List<Text>, changed: List<Text> }

// A cancellation that can't go ahead, because of the bookings that it would strand.
pub data Refused { stranded: List<Text>, is_any_under_way: Bool }

// Carries out the loss, and cancels the bookings that it strands. If this fails, the caller has to
// discard `schedule`, as a failed change does.
//
// Only tests set `search_steps`, so that they can reach the search's limit on a small schedule.
pub fn cancel(
  edit schedule: Schedule,
  loss: Loss,
  agreed: [Text],
  now: Moment,
  search_steps: Int = step_limits.rescue,
) -> Outcome {
  // No other booking is canceled, or changed but for its trailers' codes, unless the clerk agreed
  // to it.
  claim if succeeds {
    every id: Text {
      loss == :booking(id) or agreed.has(id) or schedule.has_same_booking(old schedule, id)
    }
  }

  // The answer names all the others that it cancels, and a refusal all that it would have.
  claim if succeeds { cancels_just(old schedule, schedule, loss, result.stranded) }

  claim if fails refused { cancels_just(old schedule, schedule, loss, refused.stranded) }

  // A booking that has left is never stranded, and only that or a missing name stops it.
  claim if succeeds {
    every id in result.stranded { not has_left(schedule, id, now) }
  }

  claim if fails refused {
    any id in refused.stranded { has_left(schedule, id, now) or not agreed.has(id) }
  }

  claim schedule.gives_drivers_no_work(old schedule)

  outcome = cancel_with_stranded(edit schedule, loss, now, search_steps)
  stranded = outcome.stranded
  is_any_under_way = stranded.any(id => schedule.booking(id).has_left(now))
  if is_any_under_way or not names_all(agreed, stranded) {
    fail Refused { stranded, is_any_under_way }
  }

  outcome
}

spec fn cancels_just(before: Schedule, after: Schedule, loss: Loss, others: [Text]) -> Bool {
  every id: Text {
    if loss == :booking(id) or others.has(id) {
      after.bookings.row(id)?.is_canceled == true
    } else {
      after.has_same_booking(before, id)
    }
  }
}

spec fn has_left(schedule: Schedule, id: Text, now: Moment) -> Bool {
  schedule.bookings.row(id) is some(booking) and booking.load.departs <= now
}

fn names_all(agreed: [Text], stranded: [Text]) -> Bool {
  claim result == every id in stranded { agreed.has(id) }

  named = Set.of(agreed)
  stranded.all(id => named.has(id))
}

fn cancel_with_stranded(
  edit schedule: Schedule,
  loss: Loss,
  now: Moment,
  search_steps: Int,
) -> Outcome {
  claim cancels_just(old schedule, schedule, loss, result.stranded)
  claim schedule.gives_drivers_no_work(old schedule)

  settled = settlement.settle(schedule, loss, now, search_steps)
  settled.withdraw_trips(edit schedule)
  match loss {
    :booking(id) => close(edit schedule, id, is_stranded: false)
    :piece(code) => _ = schedule.pieces.update(code, piece => piece.is_in_service = false)
  }

  stranded = settled.stranded
  for id in stranded { close(edit schedule, id, is_stranded: true) }
  Outcome { stranded, changed: settled.stand_ins.apply(edit schedule, now) }
}

// Cancels a booking whose trips have been withdrawn.
fn close(edit schedule: Schedule, booking_id: Str, is_stranded: Bool) {
  claim schedule.bookings.differs_only_at(old schedule.bookings, booking_id)
  claim schedule.bookings.row(booking_id)?.is_canceled == true
  claim schedule.gives_drivers_no_work(old schedule)

  var booking = schedule.booking(booking_id)
  for run_id in booking.run_ids { schedule.runs.remove(run_id) }
  booking.is_canceled = true
  booking.is_stranded = is_stranded
  booking.run_ids = []
  booking.trailers = []
  schedule.bookings.put(booking_id, booking)
}
