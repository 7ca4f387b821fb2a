// The routes by which the fleet manager enters depots and roads.
import error
import json { Json }
import server/http { Request, Response }
import server/verbs { Verbs }
import ./code { Code }
import ./network { Depot, DepotName, Limit, Minutes, Road, road_key }
import ./paging { Listing, Wanted, listing }
import ./roles { Clerk, Manager }
import ./state { database }

pub fn add_routes(edit router: http.Router<Text>) {
  router.read("GET /depots", list_depots)
  router.write("PUT /depots/:code", put_depot)
  router.read("GET /roads", list_roads)
  router.write("PUT /roads/:from/:to", put_road)
  router.write("DELETE /roads/:from/:to", close_road)
}

data DepotForm is Json { name: DepotName }
data DepotView is Json { code: Text, name: Text }

fn list_depots(_: Clerk, request: Request, wanted: Wanted) -> Listing<DepotView> {
  database.read(request, state => {
    depots = state.network.depots.all()
    listing(depots.page(wanted.cursor, wanted.limit, (code, depot) => DepotView {
      code,
      name: depot.name,
    }))
  })
}

fn put_depot(manager: Manager, request: Request, code: Code, form: DepotForm) -> Response {
  database.write(request, manager, (state, _) => {
    state.network.depots.put(code, Depot { name: form.name })
    http.json_of(200, DepotView { code, name: form.name })
  })
}

data RoadForm is Json { minutes: Minutes, max_trailers: Limit }
data RoadView is Json { between: List<Text>, minutes: Int, max_trailers: Int }

fn road_view(ends: (Text, Text), road: Road) -> RoadView {
  RoadView { between: [ends.0, ends.1], minutes: road.minutes, max_trailers: road.max_trailers }
}

fn list_roads(_: Clerk, request: Request, wanted: Wanted) -> Listing<RoadView> {
  database.read(request, state => {
    roads = state.network.roads.all()
    listing(roads.page(wanted.cursor, wanted.limit, (ends, road) => road_view(ends, road)))
  })
}

fn put_road(manager: Manager, request: Request, from: Code, to: Code, form: RoadForm) -> Response {
  error.check(from != to, "a road joins two different depots", code: "same_depot")
  database.write(request, manager, (state, _) => {
    state.network.check_depot(from)
    state.network.check_depot(to)
    ends = road_key(from, to)
    road = Road { minutes: form.minutes, max_trailers: form.max_trailers }
    state.network.roads.put(ends, road)
    http.json_of(200, road_view(ends, road))
  })
}

fn close_road(manager: Manager, request: Request, from: Code, to: Code) -> Response {
  database.write(request, manager, (state, _) => {
    ends = road_key(from, to)
    _ = error.found(state.network.roads.get(ends))
    state.network.roads.remove(ends)
    http.empty(204)
  })
}
