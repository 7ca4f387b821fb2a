// The routes by which the fleet manager enters depots and roads.
import error
import json { Json }
import server/http { Request, Response }
import server/verbs { Verbs }
import ./code { Code }
import ./network { Depot, DepotName, Limit, Minutes, Road, road_key }
import ./paging { Listing, Wanted, listing }
import ./refusal
import ./roles { Clerk, Manager }
import ./schedule { Leg }
import ./state { database }

pub fn add_routes(edit router: http.Router<Text>) {
  router.read("GET /depots", list_depots)
  router.write("PUT /depots/:code", put_depot)
  router.read("GET /roads", list_roads)

  // These go through every upcoming train on the road.
  router.with(http.Options { cpu: 10s }, group => {
    group.write("PUT /roads/:from/:to", put_road)
    group.write("DELETE /roads/:from/:to", close_road)
  })
}

data DepotForm is Json { name: DepotName }
data DepotView is Json { code: Text, name: Text }

fn list_depots(_: Clerk, request: Request, wanted: Wanted) -> Listing<DepotView> {
  database.read(request, state => {
    depots = state.network.depots.all()
    listing(depots.page(wanted.cursor, wanted.limit, (code, depot) => DepotView {
      code,
      name: depot.name,
    }))
  })
}

fn put_depot(manager: Manager, request: Request, code: Code, form: DepotForm) -> Response {
  database.write(request, manager, (state, _) => {
    state.network.depots.put(code, Depot { name: form.name })
    http.json_of(200, DepotView { code, name: form.name })
  })
}

data RoadForm is Json { minutes: Minutes, max_trailers: Limit }
data RoadView is Json { between: List<Text>, minutes: Int, max_trailers: Int }

fn road_view(ends: (Text, Text), road: Road) -> RoadView {
  RoadView { between: [ends.0, ends.1], minutes: road.minutes, max_trailers: road.max_trailers }
}

fn list_roads(_: Clerk, request: Request, wanted: Wanted) -> Listing<RoadView> {
  database.read(request, state => {
    roads = state.network.roads.all()
    listing(roads.page(wanted.cursor, wanted.limit, (ends, road) => road_view(ends, road)))
  })
}

fn put_road(manager: Manager, request: Request, from: Code, to: Code, form: RoadForm) -> Response {
  error.check(from != to, "a road joins two different depots", code: "same_depot")
  database.write(request, manager, (state, tx) => {
    state.network.check_depot(from)
    state.network.check_depot(to)
    ends = road_key(from, to)
    road = Road { minutes: form.minutes, max_trailers: form.max_trailers }
    too_long = state.schedule.apply_limit(ends, road.max_trailers, tx.now)
    if not too_long.is_empty() {
      message = "these bookings have trailers in trains that would be too long"
      return refusal.naming(state.schedule, bookings_on(too_long), "trains_too_long", message)
    }

    state.network.roads.put(ends, road)
    http.json_of(200, road_view(ends, road))
  })
}

// The bookings that these legs are for, and those whose empty trailers they pull.
fn bookings_on(legs: [Leg]) -> List<Text> {
  var ids = Set<Text>()
  for leg in legs {
    ids.add(leg.booking)
    for trailer in leg.train.trailers {
      if trailer.cargo is :empty(id) { ids.add(id) }
    }
  }

  ids.keys()
}

fn close_road(manager: Manager, request: Request, from: Code, to: Code) -> Response {
  database.write(request, manager, (state, tx) => {
    ends = road_key(from, to)
    _ = error.found(state.network.roads.get(ends))
    upcoming = state.schedule.upcoming_on(ends, tx.now).map(((_, leg)) => leg)
    if not upcoming.is_empty() {
      message = "these bookings have yet to use the road"
      return refusal.naming(state.schedule, bookings_on(upcoming), "road_in_use", message)
    }

    state.network.roads.remove(ends)
    http.empty(204)
  })
}
