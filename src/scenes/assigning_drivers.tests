// Giving runs their drivers, and what a driver then sees.
import tasks
import server/scenarios { day, wait }
import /src/main { with_server }
import ./helpers { assign, book, enter_pieces, hire, log_in, on_march, open_for_business }

with scenarios

test "a driver gets the coupling lists of their own unfinished runs" {
  with_server(() => {
    clerk = open_for_business()
    dot_id = hire(log_in("meg"), "dot", "driver").text_at("id")
    expect hire(log_in("meg"), "dan", "driver").status() == 201
    (dot, dan) = (log_in("dot"), log_in("dan"))
    run_id = book(clerk, "DRW", "ADL", on_march(2), 3).text_at("runs.0")
    expect dot.get("/runs/{run_id}").status() == 404
    expect assign(clerk, run_id, dot_id).text_at("driver") == dot_id

    mine = dot.get("/my/runs")
    steps = List.filled_by(mine.int_at("items.0.legs.size"), i => {
      leg = "items.0.legs.{i}"
      "+{mine.json_at("{leg}.pick_up")} -{mine.json_at("{leg}.drop")}"
    })

    expect steps == [
      `+["T1","D1","T2","D2","T3"] -[]`,
      `+[] -["D2","T3"]`,
      `+[] -["T1","D1","T2"]`,
      `+[] -[]`,
      `+["T3"] -["T3"]`,
    ]

    expect dot.get("/runs/{run_id}").json_at("legs") == mine.json_at("items.0.legs")
    expect dan.get("/runs/{run_id}").status() == 404
    expect dan.get("/runs/{run_id}").body == dan.get("/runs/nothing").body
    expect dan.get("/my/runs").int_at("items.size") == 0

    wait(day * 3)
    expect dot.get("/my/runs").int_at("items.size") == 0
    expect assign(clerk, run_id, dot_id).text_at("error") == "already_arrived"
  })
}

test "a run's driver is a current driver who isn't on another run at the time" {
  with_server(() => {
    (clerk, manager) = (open_for_business(), log_in("meg"))
    enter_pieces(manager, "K2", "DRW")
    dot_id = hire(manager, "dot", "driver").text_at("id")
    first = book(clerk, "DRW", "PUG", on_march(2), 1).text_at("runs.0")
    overlapping = book(clerk, "DRW", "ASP", on_march(3), 1).text_at("runs.0")
    later = book(clerk, "PUG", "ADL", on_march(4), 1).text_at("runs.0")
    for run_id in [later, first, first] { expect assign(clerk, run_id, dot_id).status() == 200 }
    expect assign(clerk, overlapping, dot_id).text_at("error") == "driver_busy"
    expect assign(clerk, overlapping, "nobody").text_at("error") == "not_a_driver"

    expect clerk.delete("/runs/{first}/driver").status() == 204
    expect assign(clerk, overlapping, dot_id).status() == 200

    expect manager.delete("/staff/{dot_id}").status() == 204
    expect not clerk.get("/runs/{later}").contains(dot_id)
    expect assign(clerk, later, dot_id).text_at("error") == "not_a_driver"
  })
}

test "when clerks race to give one driver runs that overlap, just one does" {
  with_server(() => {
    (clerk, manager) = (open_for_business(), log_in("meg"))
    enter_pieces(manager, "K2 K3", "DRW")
    dot_id = hire(manager, "dot", "driver").text_at("id")
    run_ids = List.filled_by(3, _ => book(clerk, "DRW", "ASP", on_march(2), 0).text_at("runs.0"))
    statuses =
      simulate(only: [], () => tasks.map_index(3, i => assign(clerk, run_ids[i], dot_id).status()))
    expect statuses.sorted() == [200, 409, 409]
    expect log_in("dot").get("/my/runs").int_at("items.size") == 1
  })
}
