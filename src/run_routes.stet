// The routes for runs, their drivers, their trucks and their coupling lists.
import error
import json { Json }
import server/http { Request, Response, SignedIn }
import server/verbs { Verbs }
import ./drivers
import ./paging { Listing, Wanted, listing }
import ./roles { Clerk, Role }
import ./schedule { Run, Schedule }
import ./state { database }
import ./truck_choice { Refused }
import ./views { RunView }

pub fn add_routes(edit router: http.Router<Text>) {
  router.read("GET /my/runs", list_mine)
  router.read("GET /runs/:id", show)
  router.write("PUT /runs/:id/driver", assign)
  router.write("DELETE /runs/:id/driver", unassign)

  // The chosen truck may take over thousands of later runs.
  router.with(http.Options { cpu: 10s }, group => group.write("PUT /runs/:id/truck", choose_truck))
}

fn list_mine(caller: SignedIn<Text>, request: Request, wanted: Wanted) -> Listing<RunView> {
  now = Clock.now()
  database.read(request, state => {
    runs = state.schedule.driver_runs(caller.id, now)
    listing(runs.page(wanted.cursor, wanted.limit, (id, _) => views.run(state.schedule, id)))
  })
}

// To a driver, another driver's run is one that doesn't exist.
fn show(caller: SignedIn<Text>, request: Request, id: Str) -> RunView {
  database.read(request, state => {
    run = error.found(state.schedule.runs.get(id))
    if caller.role < Role.clerk.rank and run.driver != caller.id { fail error.not_found() }
    views.run(state.schedule, id)
  })
}

data DriverForm is Json { driver: Text }

fn assign(clerk: Clerk, request: Request, id: Str, form: DriverForm) -> Response {
  database.write(request, clerk.caller, (state, tx) => {
    run = unfinished_run(state.schedule, id, tx.now)
    is_driver = tx.members.get(form.driver) is some(member)
      and roles.role_of(member) == :driver
      and not member.disabled
    error.check(is_driver, "no current driver has that id", code: "not_a_driver")
    assigned = Run { ..run, driver: form.driver }
    if drivers.is_double_booked(state.schedule, id, assigned) {
      fail error.conflict("that driver is on another run at the time", code: "driver_busy")
    }

    state.schedule.runs.put(id, assigned)
    http.json_of(200, views.run(state.schedule, id))
  })
}

fn unassign(clerk: Clerk, request: Request, id: Str) -> Response {
  database.write(request, clerk.caller, (state, tx) => {
    run = unfinished_run(state.schedule, id, tx.now)
    state.schedule.runs.put(id, Run { ..run, driver: none })
    http.empty(204)
  })
}

fn unfinished_run(schedule: Schedule, id: Str, now: Moment) -> Run {
  run = error.found(schedule.runs.get(id))
  if run.arrives <= now {
    fail error.conflict("the run is over", code: "already_arrived")
  }

  run
}

// This isn't a Code, since a bad one is only judged after the run is.
data TruckForm is Json { truck: Text }

fn choose_truck(clerk: Clerk, request: Request, id: Str, form: TruckForm) -> Response {
  database.write(request, clerk.caller, (state, tx) => {
    _ = error.found(state.schedule.runs.get(id))
    truck_choice.choose(edit state.schedule, id, form.truck, tx.now) catch refused {
      fail error_for(refused)
    }

    http.json_of(200, views.run(state.schedule, id))
  })
}

fn error_for(refused: Refused) -> error.Error {
  match refused {
    :already_left => error.conflict("the run has already left", code: "already_left")
    :not_a_truck => error.bad_request("no current truck has that code", code: "not_a_truck")
    :not_spare => error.conflict("it isn't spare where and when the run begins", code: "not_spare")
  }
}
