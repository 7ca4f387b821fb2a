// The routes by which the fleet manager enters depots.
import json { Json }
import server/http { Request, Response }
import server/verbs { Verbs }
import ./code { Code }
import ./network { Depot, DepotName }
import ./roles { Manager }
import ./state { database }

pub fn add_routes(edit router: http.Router<Text>) { router.write("PUT /depots/:code", put_depot) }

data DepotForm is Json { name: DepotName }
data DepotView is Json { code: Text, name: Text }

fn put_depot(manager: Manager, request: Request, code: Code, form: DepotForm) -> Response {
  database.write(request, manager, (state, _) => {
    state.network.depots.put(code, Depot { name: form.name })
    http.json_of(200, DepotView { code, name: form.name })
  })
}
