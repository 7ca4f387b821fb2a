// Entering depots and roads, and changing a road that has bookings.
import server/scenarios { anonymous, day, wait }
import /src/main { with_server }
import ./helpers {
  at_hour, book, cancel, enter_highway, enter_pieces, log_in, on_march, open_for_business,
  open_short_roads, put_road, trains_by_leg,
}

with scenarios

test "the fleet manager enters a depot, and a stranger can't" {
  with_server(() => {
    manager = log_in("meg")
    expect manager.put("/depots/ASP", `{"name":"Alice Springs"}`).text_at("code") == "ASP"
    expect manager.put("/depots/ASP", `{"name":" "}`).status() == 400
    expect anonymous().put("/depots/DRW", `{"name":"Darwin"}`).status() == 401
  })
}

test "a road is the same road from either end" {
  with_server(() => {
    manager = log_in("meg")
    enter_highway(manager)
    expect put_road(manager, "ADL", "PUG", 200, 1).status() == 200
    roads = manager.get("/roads")
    expect roads.int_at("items.size") == 3
    expect roads.json_at("items.0") == `{"between":["ADL","PUG"],"minutes":200,"max_trailers":1}`

    expect manager.delete("/roads/PUG/ADL").status() == 204
    expect manager.delete("/roads/ADL/PUG").status() == 404
  })
}

test "a road needs two known depots, a time and a limit" {
  with_server(() => {
    manager = log_in("meg")
    enter_highway(manager)
    expect put_road(manager, "ADL", "MEL", 500, 1).status() == 404
    expect put_road(manager, "ADL", "ADL", 500, 1).status() == 400
    expect put_road(manager, "ADL", "DRW", 0, 1).status() == 400
    expect put_road(manager, "ADL", "DRW", 500, 0).status() == 400
  })
}

test "a list comes in pages" {
  with_server(() => {
    manager = log_in("meg")
    enter_highway(manager)
    first = manager.get("/depots?limit=3")
    expect first.int_at("items.size") == 3
    rest = manager.get("/depots?cursor={first.text_at("next")}")
    expect rest.text_at("items.0.code") == "PUG" and rest.json_at("next") == "null"
  })
}

test "a road's limit can't go below a train that's booked on it" {
  with_server(() => {
    (clerk, manager) = (open_for_business(), log_in("meg"))
    host = book(clerk, "DRW", "ASP", on_march(2), 1)
    double = book(clerk, "ASP", "PUG", on_march(4), 2).text_at("id")
    refused = put_road(manager, "ASP", "DRW", 1080, 1)
    expect refused.status() == 409 and refused.text_at("error") == "trains_too_long"
    expect refused.text_at("bookings.0.id") == host.text_at("id")
    expect refused.text_at("bookings.1.id") == double

    // The run keeps its times, and has no more room for empty trailers.
    expect put_road(manager, "ASP", "DRW", 60, 2).status() == 200
    run = clerk.get("/runs/{host.text_at("runs.0")}")
    expect run.int_at("legs.0.max_trailers") == 2
    expect run.text_at("legs.0.arrives") == host.text_at("arrives")
    enter_pieces(manager, "K2", "ASP")
    expect book(clerk, "ASP", "PUG", on_march(5), 1).text_at("error") == "no_equipment"

    wait(day)
    expect put_road(manager, "ASP", "DRW", 1080, 1).status() == 200
  })
}

test "a road can't be closed while a booking has yet to use it" {
  with_server(() => {
    (clerk, manager) = (open_for_business(), log_in("meg"))
    id = book(clerk, "DRW", "PUG", on_march(2), 1).text_at("id")
    expect manager.delete("/roads/ASP/PUG").text_at("bookings.0.id") == id
    expect cancel(clerk, "/bookings/{id}").status() == 200
    expect manager.delete("/roads/ASP/PUG").status() == 204
  })
}

test "a quicker road with a higher limit doesn't rearrange what's booked on it" {
  with_server(() => {
    clerk = open_short_roads(1, "K1 T1 T2 D1")
    run_id = book(clerk, "A", "B", at_hour(0), 2).text_at("runs.0")
    expect trains_by_leg(clerk, run_id) == ["K1 T1", "K1", "K1 T2"]
    before = clerk.get("/runs/{run_id}")

    expect put_road(log_in("meg"), "A", "B", 30, 3).status() == 200
    after = clerk.get("/runs/{run_id}")
    for i in 0..3 { expect after.int_at("legs.{i}.max_trailers") == 3 }
    expect after.body == before.body.replace(`"max_trailers":1`, `"max_trailers":3`)
  })
}
