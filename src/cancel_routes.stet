// The routes by which clerks cancel. A load can't be left partway, so canceling one of a booking's
// runs cancels the booking.
import error
import json { Json }
import server/http { Request, Response }
import server/verbs { Verbs }
import ./cancellation
import ./refusal
import ./roles { Clerk }
import ./schedule { Schedule }
import ./state { database }

pub fn add_routes(edit router: http.Router<Text>) {
  // One cancellation may strand thousands of bookings, and its body has to name them all.
  router.with(http.Options { max_body: 2_000_000, cpu: 10s }, group => {
    group.write("POST /bookings/:id/cancel", cancel_booking)
    group.write("POST /runs/:id/cancel", cancel_run)
  })
}

// The stranded bookings that the clerk agrees to cancel too.
data CancelForm is Json { also_cancel: List<Text> = [] }

data Canceled is Json { canceled: Text, stranded: List<Text> }

fn cancel_booking(clerk: Clerk, request: Request, id: Str, form: CancelForm) -> Response {
  database.write(request, clerk.caller, (state, tx) => {
    cancel(edit state.schedule, id, form.also_cancel, tx.now)
  })
}

fn cancel_run(clerk: Clerk, request: Request, id: Str, form: CancelForm) -> Response {
  database.write(request, clerk.caller, (state, tx) => {
    run = error.found(state.schedule.runs.get(id))
    cancel(edit state.schedule, run.booking, form.also_cancel, tx.now)
  })
}

// The store discards the edits of a change that returns a refusal.
fn cancel(edit schedule: Schedule, id: Str, agreed: [Text], now: Moment) -> Response {
  booking = error.found(schedule.bookings.get(id))
  if booking.is_canceled {
    fail error.conflict("it's already canceled", code: "already_canceled")
  }

  if booking.has_left(now) {
    fail error.conflict("it has already left", code: "already_left")
  }

  stranded = cancellation.cancel(edit schedule, id, now)
  if stranded.any(other => schedule.booking(other).has_left(now)) {
    message = "these bookings would be stranded, and at least one has already left"
    return refusal.naming(schedule, stranded, "would_strand_under_way", message)
  }

  if not names_all(agreed, stranded) {
    message = "these bookings would be stranded, so list them in also_cancel to go ahead"
    return refusal.naming(schedule, stranded, "would_strand", message)
  }

  http.json_of(200, Canceled { canceled: id, stranded })
}

fn names_all(agreed: [Text], stranded: [Text]) -> Bool {
  claim result == every id in stranded { agreed.has(id) }

  named = Set.of(agreed)
  stranded.all(id => named.has(id))
}
