// The routes by which clerks cancel. A load can't be left partway, so canceling one of a booking's
// runs cancels the booking.
import error
import json { Json }
import server/http { Request, Response }
import server/verbs { Verbs }
import ./cancellation { Refused }
import ./refusal
import ./roles { Clerk }
import ./schedule { Schedule }
import ./state { database }

pub fn add_routes(edit router: http.Router<Text>) {
  // One cancellation may strand thousands of bookings, and its body has to name them all.
  router.with(http.Options { max_body: 2_000_000, cpu: 10s }, group => {
    group.write("POST /bookings/:id/cancel", cancel_booking)
    group.write("POST /runs/:id/cancel", cancel_run)
  })
}

// The stranded bookings that the clerk agrees to cancel too.
data CancelForm is Json { also_cancel: List<Text> = [] }

data Canceled is Json { canceled: Text, stranded: List<Text>, changed: List<Text> }

fn cancel_booking(clerk: Clerk, request: Request, id: Str, form: CancelForm) -> Response {
  database.write(request, clerk.caller, (state, tx) => {
    cancel(edit state.schedule, id, form.also_cancel, tx.now)
  })
}

fn cancel_run(clerk: Clerk, request: Request, id: Str, form: CancelForm) -> Response {
  database.write(request, clerk.caller, (state, tx) => {
    run = error.found(state.schedule.runs.get(id))
    cancel(edit state.schedule, run.booking, form.also_cancel, tx.now)
  })
}

// The store discards the edits of a change that returns a refusal.
fn cancel(edit schedule: Schedule, id: Str, agreed: [Text], now: Moment) -> Response {
  // Any other booking that the clerk didn't name is kept, or else the answer is a refusal.
  claim if succeeds and result.status != 409 {
    every other: Text {
      other == id or agreed.has(other) or schedule.has_same_booking(old schedule, other)
    }
  }

  booking = error.found(schedule.bookings.get(id))
  if booking.is_canceled {
    fail error.conflict("it's already canceled", code: "already_canceled")
  }

  if booking.has_left(now) {
    fail error.conflict("it has already left", code: "already_left")
  }

  outcome = cancellation.cancel(edit schedule, :booking(id), agreed, now) catch Refused(refused) {
    return refuse(schedule, refused)
  }

  http.json_of(200, Canceled { canceled: id, stranded: outcome.stranded, changed: outcome.changed })
}

fn refuse(schedule: Schedule, refused: Refused) -> Response {
  if refused.is_any_under_way {
    message = "these bookings would be stranded, and at least one has already left"
    return refusal.naming(schedule, refused.stranded, "would_strand_under_way", message)
  }

  message = "these bookings would be stranded, so list them in also_cancel to go ahead"
  refusal.naming(schedule, refused.stranded, "would_strand", message)
}
