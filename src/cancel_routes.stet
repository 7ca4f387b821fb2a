// The routes by which clerks cancel, and fleet managers take pieces off the road. A load can't be
// left partway, so canceling one of a booking's runs cancels the booking.
import error
import json { Json }
import server/http { Request, Response }
import server/verbs { Verbs }
import ./cancellation { Outcome, Refused }
import ./code { Code }
import ./piece { Piece }
import ./refusal
import ./roles { Clerk, Manager }
import ./schedule { Schedule }
import ./state { database }

pub fn add_routes(edit router: http.Router<Text>) {
  // One cancellation may strand thousands of bookings, and its body has to name them all.
  router.with(http.Options { max_body: 2_000_000, cpu: 10s }, group => {
    group.write("POST /bookings/:id/cancel", cancel_booking)
    group.write("POST /runs/:id/cancel", cancel_run)
    group.write("POST /equipment/:code/out-of-service", take_out_of_service)
  })

  router.write("DELETE /equipment/:code/out-of-service", put_back_in_service)
}

// The stranded bookings that the clerk agrees to cancel too.
data CancelForm is Json { also_cancel: List<Text> = [] }

data Canceled is Json { canceled: Text, stranded: List<Text>, changed: List<Text> }

fn cancel_booking(clerk: Clerk, request: Request, id: Str, form: CancelForm) -> Response {
  database.write(request, clerk.caller, (state, tx) => {
    cancel(edit state.schedule, id, form.also_cancel, tx.now)
  })
}

fn cancel_run(clerk: Clerk, request: Request, id: Str, form: CancelForm) -> Response {
  database.write(request, clerk.caller, (state, tx) => {
    run = error.found(state.schedule.runs.get(id))
    cancel(edit state.schedule, run.booking, form.also_cancel, tx.now)
  })
}

// The store discards the edits of a change that returns a refusal.
fn cancel(edit schedule: Schedule, id: Str, agreed: [Text], now: Moment) -> Response {
  // Any other booking that the clerk didn't name is kept, or else the answer is a refusal.
  claim if succeeds and result.status != 409 {
    every other: Text {
      other == id or agreed.has(other) or schedule.has_same_booking(old schedule, other)
    }
  }

  booking = error.found(schedule.bookings.get(id))
  if booking.is_canceled {
    fail error.conflict("it's already canceled", code: "already_canceled")
  }

  if booking.has_left(now) {
    fail error.conflict("it has already left", code: "already_left")
  }

  outcome = cancellation.cancel(edit schedule, :booking(id), agreed, now) catch Refused(refused) {
    return refuse(schedule, refused)
  }

  http.json_of(200, Canceled { canceled: id, stranded: outcome.stranded, changed: outcome.changed })
}

fn find_piece(schedule: Schedule, code: Str) -> Piece {
  piece = schedule.pieces.get(code)
  error.found(if piece?.is_retired == true { none } else { piece })
}

fn take_out_of_service(
  manager: Manager,
  request: Request,
  code: Code,
  form: CancelForm,
) -> Response {
  database.write(request, manager, (state, tx) => {
    if not find_piece(state.schedule, code).is_in_service {
      return http.json_of(200, Outcome { stranded: [], changed: [] })
    }

    outcome = cancellation.cancel(
      edit state.schedule,
      :piece(code),
      form.also_cancel,
      tx.now,
    ) catch Refused(refused) {
      return refuse(state.schedule, refused)
    }

    http.json_of(200, outcome)
  })
}

fn put_back_in_service(manager: Manager, request: Request, code: Code) -> Response {
  database.write(request, manager, (state, _) => {
    state.schedule.pieces.put(code, Piece {
      ..find_piece(state.schedule, code),
      is_in_service: true,
    })

    http.empty(204)
  })
}

fn refuse(schedule: Schedule, refused: Refused) -> Response {
  if refused.is_any_under_way {
    message = "these bookings would be stranded, and at least one has already left"
    return refusal.naming(schedule, refused.stranded, "would_strand_under_way", message)
  }

  message = "these bookings would be stranded, so list them in also_cancel to go ahead"
  refusal.naming(schedule, refused.stranded, "would_strand", message)
}
