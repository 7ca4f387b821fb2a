// The routes for runs and their coupling lists.
import error
import server/http { Request }
import server/verbs { Verbs }
import ./roles { Clerk }
import ./state { database }
import ./views { RunView }

pub fn add_routes(edit router: http.Router<Text>) { router.read("GET /runs/:id", show) }

fn show(_: Clerk, request: Request, id: Str) -> RunView {
  database.read(request, state => {
    _ = error.found(state.schedule.runs.get(id))
    views.run(state.schedule, id)
  })
}
