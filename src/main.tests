// These tests run the real server on a simulated network, disk and clock, which starts on
// 2027-03-01 just after 09:00 UTC.
import json
import tasks
import time
import server/access_test { Customer }
import server/request_search
import server/scenarios {
  Reply, TestClient, anonymous, as_user, day, kill, move_clock, start, wait,
}
import ./samples { kind_of }

with scenarios

fn with_server(scene: fn()) {
  settings = ["MANAGER_NAME=meg", "MANAGER_PASSWORD=meg password"]
  scenarios.run(main, settings: settings, scene)
}

fn log_in(name: Str) -> TestClient {
  as_user(name)
    .with_login(anonymous().post("/login", "name={name}&password={name}+password", :form))
}

test "the fleet manager enters a depot, and a stranger can't" {
  with_server(() => {
    manager = log_in("meg")
    expect manager.put("/depots/ASP", `{"name":"Alice Springs"}`).text_at("code") == "ASP"
    expect manager.put("/depots/ASP", `{"name":" "}`).status() == 400
    expect anonymous().put("/depots/DRW", `{"name":"Darwin"}`).status() == 401
  })
}

fn hire(manager: TestClient, name: Str, role: Str) -> Reply {
  form = json.object().put("name", name).put("password", "{name} password").put("role", role)
  manager.post("/staff", form.finish())
}

test "the fleet manager hires and dismisses staff" {
  with_server(() => {
    manager = log_in("meg")
    clerk_id = hire(manager, "col", "clerk").text_at("id")
    expect hire(manager, "col", "driver").status() == 409
    expect hire(manager, "max", "manager").status() == 400
    expect hire(manager, "dot", "driver").text_at("role") == "driver"

    clerk = log_in("col")
    expect clerk.get("/staff").int_at("staff.size") == 3
    expect hire(clerk, "dan", "driver").status() == 403
    expect clerk.put("/depots/ASP", `{"name":"Alice Springs"}`).status() == 403
    expect log_in("dot").get("/staff").status() == 403

    expect manager.delete("/staff/{clerk_id}").status() == 204
    expect clerk.get("/staff").status() == 401
    expect manager.get("/staff").int_at("staff.size") == 2
  })
}

test "staff can replace the password that they were given" {
  with_server(() => {
    expect hire(log_in("meg"), "dot", "driver").status() == 201
    form = `{"old_password":"dot password","new_password":"something else"}`
    expect log_in("dot").post("/password", form).status() == 200
    expect anonymous().post("/login", `{"name":"dot","password":"dot password"}`).status() == 401
    login = anonymous().post("/login", `{"name":"dot","password":"something else"}`)
    expect login.text_at("role") == "driver"
  })
}

fn put_road(manager: TestClient, from: Str, to: Str, minutes: Int, max_trailers: Int) -> Reply {
  form = json.object().put("minutes", minutes).put("max_trailers", max_trailers)
  manager.put("/roads/{from}/{to}", form.finish())
}

// Enters a highway on which three trailers may go from Darwin to Port Augusta, and two from there
// to Adelaide.
fn enter_highway(manager: TestClient) {
  for code in ["DRW", "ASP", "PUG", "ADL"] {
    expect manager.put("/depots/{code}", `{"name":"A depot"}`).status() == 200
  }

  expect put_road(manager, "DRW", "ASP", 1080, 3).status() == 200
  expect put_road(manager, "ASP", "PUG", 840, 3).status() == 200
  expect put_road(manager, "PUG", "ADL", 240, 2).status() == 200
}

test "a road is the same road from either end" {
  with_server(() => {
    manager = log_in("meg")
    enter_highway(manager)
    expect put_road(manager, "ADL", "PUG", 200, 1).status() == 200
    roads = manager.get("/roads")
    expect roads.int_at("items.size") == 3
    expect roads.json_at("items.0") == `{"between":["ADL","PUG"],"minutes":200,"max_trailers":1}`

    expect manager.delete("/roads/PUG/ADL").status() == 204
    expect manager.delete("/roads/ADL/PUG").status() == 404
  })
}

test "a road needs two known depots, a time and a limit" {
  with_server(() => {
    manager = log_in("meg")
    enter_highway(manager)
    expect put_road(manager, "ADL", "MEL", 500, 1).status() == 404
    expect put_road(manager, "ADL", "ADL", 500, 1).status() == 400
    expect put_road(manager, "ADL", "DRW", 0, 1).status() == 400
    expect put_road(manager, "ADL", "DRW", 500, 0).status() == 400
  })
}

test "a list comes in pages" {
  with_server(() => {
    manager = log_in("meg")
    enter_highway(manager)
    first = manager.get("/depots?limit=3")
    expect first.int_at("items.size") == 3
    rest = manager.get("/depots?cursor={first.text_at("next")}")
    expect rest.text_at("items.0.code") == "PUG" and rest.json_at("next") == "null"
  })
}

fn add_piece(manager: TestClient, code: Str, kind: Str, depot: Str) -> Reply {
  form = json.object().put("code", code).put("kind", kind).put("depot", depot)
  manager.post("/equipment", form.finish())
}

// `codes` is a list such as "K1 T1".
fn enter_pieces(manager: TestClient, codes: Str, depot: Str) {
  for code in codes.words() {
    expect add_piece(manager, code, kind_of(code).name, depot).status() == 201
  }
}

test "the fleet manager enters each piece once, at a known depot" {
  with_server(() => {
    manager = log_in("meg")
    enter_highway(manager)
    expect add_piece(manager, "K1", "truck", "DRW").status() == 201
    expect add_piece(manager, "K1", "dolly", "ASP").status() == 409
    expect add_piece(manager, "k1", "truck", "DRW").status() == 400
    expect add_piece(manager, "K2", "bus", "DRW").status() == 400
    expect add_piece(manager, "K2", "truck", "MEL").status() == 404

    fleet = manager.get("/equipment")
    expect fleet.int_at("items.size") == 1 and fleet.text_at("items.0.depot") == "DRW"
  })
}

// Enters the highway, with a triple's pieces at Darwin, and returns a clerk.
fn open_for_business() -> TestClient {
  manager = log_in("meg")
  enter_highway(manager)
  enter_pieces(manager, "K1 T1 T2 T3 D1 D2", "DRW")
  expect hire(manager, "col", "clerk").status() == 201
  log_in("col")
}

// 06:00 on a day of March 2027.
fn on_march(day_of_month: Int) -> Moment { at_hour(24 * (day_of_month - 2) + 6) }

// Hour 0 is just under 15 hours after a scene starts.
fn at_hour(hour: Int) -> Moment {
  first = time.parse("2027-03-02T00:00:00Z") else panic("it's a valid time")
  first + 1h * hour
}

fn book(clerk: TestClient, from: Str, to: Str, departs: Moment, trailers: Int) -> Reply {
  form = json.object().put("customer", "Top End Mangoes").put("from", from).put("to", to)
  clerk.post("/bookings", form.put("departs", "{departs}").put("trailers", trailers).finish())
}

test "a clerk books a triple from Darwin to Adelaide" {
  with_server(() => {
    clerk = open_for_business()
    booked = book(clerk, "DRW", "ADL", on_march(2), 3)
    expect booked.status() == 201 and booked.json_at("trailers") == `["T1","T2","T3"]`
    expect booked.text_at("arrives") == "2027-03-04T02:00:00.000Z"

    run = clerk.get("/runs/{booked.text_at("runs.0")}")
    sizes = List.filled_by(run.int_at("legs.size"), i => run.int_at("legs.{i}.train.size"))
    expect sizes == [6, 6, 4, 1, 2]

    for status in ["booked", "under_way", "under_way", "delivered"] {
      expect clerk.get("/bookings/{booked.text_at("id")}").text_at("status") == status
      wait(day)
    }
  })
}

test "a load that can't be booked is refused with the reason, and holds nothing" {
  with_server(() => {
    clerk = open_for_business()
    expect log_in("meg").put("/depots/HBA", `{"name":"Hobart"}`).status() == 200
    expect book(clerk, "DRW", "HBA", on_march(2), 1).text_at("error") == "no_route"
    expect book(clerk, "DRW", "MEL", on_march(2), 1).status() == 404
    expect book(clerk, "DRW", "DRW", on_march(2), 1).text_at("error") == "same_depot"
    expect book(clerk, "DRW", "ASP", on_march(1), 1).text_at("error") == "bad_departure"
    expect book(clerk, "DRW", "ASP", on_march(2), -1).status() == 400

    short = book(clerk, "DRW", "ASP", on_march(2), 4)
    expect short.status() == 409
    expect short.text_at("message") == "DRW will be a trailer short at 2027-03-02T06:00:00.000Z"
    expect book(clerk, "DRW", "ASP", on_march(2), 3).status() == 201
  })
}

test "bookings are listed in order of departure" {
  with_server(() => {
    clerk = open_for_business()
    enter_pieces(log_in("meg"), "K2", "ADL")
    expect book(clerk, "DRW", "ASP", on_march(5), 1).status() == 201
    expect book(clerk, "ADL", "PUG", on_march(3), 0).status() == 201
    expect clerk.get("/bookings").text_at("items.0.from") == "ADL"
    expect clerk.get("/bookings?since=2027-03-04T00:00:00Z").text_at("items.0.from") == "DRW"
  })
}

test "when clerks race for the one truck, just one gets it" {
  with_server(() => {
    clerk = open_for_business()
    statuses = simulate(
      only: [],
      () => tasks.map_index(3, _ => book(clerk, "DRW", "ASP", on_march(2), 1).status()),
    )
    expect statuses.sorted() == [201, 409, 409]
  })
}

test "whatever fails, an acknowledged booking is kept and a retry doesn't book it twice" {
  with_server(() => {
    clerk = open_for_business().with_header("idempotency-key", "mangoes")
    first = simulate(() => book(clerk, "DRW", "ADL", on_march(2), 3))
    retry = book(clerk, "DRW", "ADL", on_march(2), 3)
    expect retry.status() == 201
    if first.end is :status(201) { expect retry.text_at("id") == first.text_at("id") }

    kill()
    start([])
    expect clerk.get("/bookings").int_at("items.size") == 1
    expect clerk.get("/runs/{retry.text_at("runs.0")}").int_at("legs.size") == 5
  })
}

test "a load that's short of a trailer has one added to a run that's going its way" {
  with_server(() => {
    clerk = open_for_business()
    host = book(clerk, "DRW", "ASP", on_march(2), 1).text_at("runs.0")
    double = book(clerk, "ASP", "ADL", on_march(4), 2)
    expect double.json_at("empties_on") == "[\"{host}\"]"

    run = clerk.get("/runs/{host}")
    expect run.int_at("legs.0.train.size") == 4
    expect run.json_at("legs.0.train.1.loaded") == "true"
    expect run.json_at("legs.0.train.3.loaded") == "false"
    expect run.text_at("legs.0.train.3.booking") == double.text_at("id")
  })
}

fn cancel(clerk: TestClient, path: Str, also_cancel: [Text] = []) -> Reply {
  clerk.post("{path}/cancel", json.object().put("also_cancel", also_cancel).finish())
}

fn status_of(clerk: TestClient, id: Str) -> Text { clerk.get("/bookings/{id}").text_at("status") }

test "canceling a run names what it would strand, and goes ahead once the clerk names them all" {
  with_server(() => {
    clerk = open_for_business()
    first = book(clerk, "DRW", "ASP", on_march(2), 2)
    second = book(clerk, "ASP", "PUG", on_march(4), 2).text_at("id")
    third = book(clerk, "PUG", "ADL", on_march(6), 1).text_at("id")
    run = "/runs/{first.text_at("runs.0")}"

    for refused in [clerk.post("{run}/cancel", "\{}"), cancel(clerk, run, [second])] {
      expect refused.status() == 409 and refused.text_at("error") == "would_strand"
      expect refused.int_at("bookings.size") == 2
      expect refused.text_at("bookings.0.id") == second
        and refused.text_at("bookings.1.id") == third
    }

    ids = [first.text_at("id"), second, third]
    expect ids.all(id => status_of(clerk, id) == "booked")
    expect cancel(clerk, run, [third, second]).int_at("stranded.size") == 2
    expect ids.all(id => status_of(clerk, id) == "canceled")
    expect clerk.get(run).status() == 404
    expect cancel(clerk, "/bookings/{second}").text_at("error") == "already_canceled"
  })
}

// Canceling settles bookings in the order of their ids.
test "a later booking's id sorts after an earlier one's, even across a restart" {
  with_server(() => {
    clerk = open_for_business()
    var ids = List<Text>()
    for i in 0..8 {
      if i == 4 {
        kill()
        start([])
      }

      (from, to) = if i % 2 == 0 { ("DRW", "ASP") } else { ("ASP", "DRW") }
      ids.push(book(clerk, from, to, on_march(2 + i), 1).text_at("id"))
    }

    expect ids.is_sorted()
  })
}

test "naming a booking that isn't stranded doesn't cancel it" {
  with_server(() => {
    clerk = open_for_business()
    first = book(clerk, "DRW", "ASP", on_march(2), 1).text_at("id")
    second = book(clerk, "ASP", "PUG", on_march(4), 1).text_at("id")
    expect cancel(clerk, "/bookings/{second}", [first]).int_at("stranded.size") == 0
    expect status_of(clerk, first) == "booked"

    wait(day)
    expect cancel(clerk, "/bookings/{first}").text_at("error") == "already_left"
  })
}

test "a run that a load under way is counting on can't be canceled" {
  with_server(() => {
    clerk = open_for_business()
    enter_pieces(log_in("meg"), "K2", "ADL")
    relief = book(clerk, "ADL", "PUG", on_march(3), 0).text_at("id")
    triple = book(clerk, "DRW", "ADL", on_march(2), 3)
    expect triple.int_at("runs.size") == 2

    wait(day)
    refused = cancel(clerk, "/bookings/{relief}", [triple.text_at("id")])
    expect refused.text_at("error") == "would_strand_under_way"
    expect refused.text_at("bookings.0.id") == triple.text_at("id")
    expect status_of(clerk, relief) == "booked"
  })
}

test "a cancellation that races a booking of its pieces never strands it" {
  with_server(() => {
    clerk = open_for_business()
    first = book(clerk, "DRW", "ASP", on_march(2), 1).text_at("id")
    statuses = simulate(only: [], () => tasks.map_index(2, i => {
      reply = if i == 0 {
        cancel(clerk, "/bookings/{first}")
      } else {
        book(clerk, "ASP", "PUG", on_march(4), 1)
      }

      reply.status()
    }))

    expect statuses == [200, 409] or statuses == [409, 201]
  })
}

fn assign(clerk: TestClient, run_id: Str, driver_id: Str) -> Reply {
  clerk.put("/runs/{run_id}/driver", json.object().put("driver", driver_id).finish())
}

test "a driver gets the coupling lists of their own unfinished runs" {
  with_server(() => {
    clerk = open_for_business()
    dot_id = hire(log_in("meg"), "dot", "driver").text_at("id")
    expect hire(log_in("meg"), "dan", "driver").status() == 201
    (dot, dan) = (log_in("dot"), log_in("dan"))
    run_id = book(clerk, "DRW", "ADL", on_march(2), 3).text_at("runs.0")
    expect dot.get("/runs/{run_id}").status() == 404
    expect assign(clerk, run_id, dot_id).text_at("driver") == dot_id

    mine = dot.get("/my/runs")
    steps = List.filled_by(mine.int_at("items.0.legs.size"), i => {
      leg = "items.0.legs.{i}"
      "+{mine.json_at("{leg}.pick_up")} -{mine.json_at("{leg}.drop")}"
    })

    expect steps == [
      `+["T1","D1","T2","D2","T3"] -[]`,
      `+[] -["D2","T3"]`,
      `+[] -["T1","D1","T2"]`,
      `+[] -[]`,
      `+["T3"] -["T3"]`,
    ]

    expect dot.get("/runs/{run_id}").json_at("legs") == mine.json_at("items.0.legs")
    expect dan.get("/runs/{run_id}").status() == 404
    expect dan.get("/runs/{run_id}").body == dan.get("/runs/nothing").body
    expect dan.get("/my/runs").int_at("items.size") == 0

    wait(day * 3)
    expect dot.get("/my/runs").int_at("items.size") == 0
    expect assign(clerk, run_id, dot_id).text_at("error") == "already_arrived"
  })
}

test "a run's driver is a current driver who isn't on another run at the time" {
  with_server(() => {
    (clerk, manager) = (open_for_business(), log_in("meg"))
    enter_pieces(manager, "K2", "DRW")
    dot_id = hire(manager, "dot", "driver").text_at("id")
    first = book(clerk, "DRW", "PUG", on_march(2), 1).text_at("runs.0")
    overlapping = book(clerk, "DRW", "ASP", on_march(3), 1).text_at("runs.0")
    later = book(clerk, "PUG", "ADL", on_march(4), 1).text_at("runs.0")
    for run_id in [later, first, first] { expect assign(clerk, run_id, dot_id).status() == 200 }
    expect assign(clerk, overlapping, dot_id).text_at("error") == "driver_busy"
    expect assign(clerk, overlapping, "nobody").text_at("error") == "not_a_driver"

    expect clerk.delete("/runs/{first}/driver").status() == 204
    expect assign(clerk, overlapping, dot_id).status() == 200

    expect manager.delete("/staff/{dot_id}").status() == 204
    expect not clerk.get("/runs/{later}").contains(dot_id)
    expect assign(clerk, later, dot_id).text_at("error") == "not_a_driver"
  })
}

test "when clerks race to give one driver runs that overlap, just one does" {
  with_server(() => {
    (clerk, manager) = (open_for_business(), log_in("meg"))
    enter_pieces(manager, "K2 K3", "DRW")
    dot_id = hire(manager, "dot", "driver").text_at("id")
    run_ids = List.filled_by(3, _ => book(clerk, "DRW", "ASP", on_march(2), 0).text_at("runs.0"))
    statuses =
      simulate(only: [], () => tasks.map_index(3, i => assign(clerk, run_ids[i], dot_id).status()))
    expect statuses.sorted() == [200, 409, 409]
    expect log_in("dot").get("/my/runs").int_at("items.size") == 1
  })
}

fn try_password(name: Str, password: Str) -> Reply {
  anonymous().post("/login", json.object().put("name", name).put("password", password).finish())
}

fn set_password(caller: TestClient, id: Str, password: Str = "a brand new password") -> Reply {
  caller.put("/staff/{id}/password", json.object().put("password", password).finish())
}

test "the fleet manager gives a driver a new password, and he keeps his run" {
  with_server(() => {
    (clerk, manager) = (open_for_business(), log_in("meg"))
    dan_id = hire(manager, "dan", "driver").text_at("id")
    run_id = book(clerk, "DRW", "ASP", on_march(2), 1).text_at("runs.0")
    expect assign(clerk, run_id, dan_id).status() == 200
    (dan, other_session) = (log_in("dan"), log_in("dan"))
    staff = manager.get("/staff").body

    for caller in [clerk, dan] { expect set_password(caller, dan_id).status() == 403 }
    expect set_password(manager, dan_id, "short").status() == 400
    expect dan.get("/my/runs").status() == 200
      and try_password("dan", "dan password").status() == 200

    expect set_password(manager, dan_id).status() == 204
    for session in [dan, other_session] { expect session.get("/my/runs").status() == 401 }
    expect try_password("dan", "dan password").status() == 401
    back_in = as_user("dan").with_login(try_password("dan", "a brand new password"))
    expect back_in.get("/my/runs").text_at("items.0.id") == run_id
    expect clerk.get("/staff").body == staff

    expect manager.delete("/staff/{dan_id}").status() == 204
    expect set_password(manager, dan_id).status() == 404
    expect set_password(manager, "nobody").status() == 404
  })
}

test "a new password is refused just as it would be in hiring" {
  with_server(() => {
    manager = log_in("meg")
    col_id = hire(manager, "col", "clerk").text_at("id")
    for password in [Text(), "short", "password", "x".repeat(5_000)] {
      form = json.object().put("name", "dan").put("password", password).put("role", "driver")
      refused = set_password(manager, col_id, password)
      expect refused.status() == 400 and refused.body == manager.post("/staff", form.finish()).body
    }
  })
}

test "someone with the old password can't keep a way in by racing the new one" {
  with_server(() => {
    manager = log_in("meg")
    col_id = hire(manager, "col", "clerk").text_at("id")
    thief = log_in("col")
    replies = simulate(only: [], () => tasks.map_index(3, i => match i {
      0 => set_password(manager, col_id)
      1 => try_password("col", "col password")
      else =>
        thief.post("/password", `{"old_password":"col password","new_password":"something else"}`)
    }))

    expect replies[0].status() == 204
    for reply in replies[1..] {
      if reply.status() == 200 { expect thief.with_login(reply).get("/staff").status() == 401 }
    }

    expect try_password("col", "a brand new password").text_at("role") == "clerk"
  })
}

fn start_with_manager(name: Str) {
  start(["MANAGER_NAME={name}", "MANAGER_PASSWORD={name} password"])
}

fn id_of(name: Str) -> Text { try_password(name, "{name} password").text_at("id") }

fn staff_names(clerk: TestClient) -> List<Text> {
  list = clerk.get("/staff")
  List.filled_by(list.int_at("staff.size"), i => list.text_at("staff.{i}.name"))
}

test "a fleet manager dismisses an earlier one, who stays out" {
  with_server(() => {
    start_with_manager("max")
    (meg, successor, meg_id, max_id) = (log_in("meg"), log_in("max"), id_of("meg"), id_of("max"))
    for caller in [meg, successor] {
      expect caller.delete("/staff/{max_id}").status() == 403
      for id in [meg_id, max_id] { expect set_password(caller, id).status() == 403 }
    }

    expect staff_names(meg) == ["meg", "max"]
    expect successor.delete("/staff/{meg_id}").status() == 204
    expect set_password(successor, meg_id).status() == 404
    for has_restarted in [false, true] {
      if has_restarted { start_with_manager("meg") }
      expect meg.get("/staff").status() == 401
        and try_password("meg", "meg password").status() == 401
      expect staff_names(log_in("max")) == ["max"]
    }
  })
}

test "later staff can't dismiss a fleet manager, and any fleet manager can dismiss them" {
  with_server(() => {
    (meg, meg_id) = (log_in("meg"), id_of("meg"))
    col_id = hire(meg, "col", "clerk").text_at("id")
    start_with_manager("col")  // The name is taken, so this adds nobody.
    expect log_in("col").delete("/staff/{meg_id}").status() == 403

    start_with_manager("max")
    manager = log_in(each("meg", "max"))
    expect manager.delete("/staff/nobody").status() == 404
    expect manager.delete("/staff/{col_id}").status() == 204
    expect try_password("col", "col password").status() == 403
  })
}

test "a fleet manager who's added after the clock is set back is still the later one" {
  with_server(() => {
    meg_id = id_of("meg")
    kill()
    move_clock(-48h)
    start_with_manager("max")
    expect log_in("meg").delete("/staff/{id_of("max")}").status() == 403
    expect log_in("max").delete("/staff/{meg_id}").status() == 204
  })
}

test "when fleet managers all dismiss one another at once, just the newest is left" {
  with_server(() => {
    names = ["meg", "max", "abe"]
    for name in names[1..] { start_with_manager(name) }
    (managers, ids) = (names.map(name => log_in(name)), names.map(name => id_of(name)))
    _ = simulate(
      only: [],
      () => tasks.map_index(9, i => managers[i / 3].delete("/staff/{ids[i % 3]}")),
    )
    expect staff_names(managers[2]) == ["abe"]
  })
}

test "a road's limit can't go below a train that's booked on it" {
  with_server(() => {
    (clerk, manager) = (open_for_business(), log_in("meg"))
    host = book(clerk, "DRW", "ASP", on_march(2), 1)
    double = book(clerk, "ASP", "PUG", on_march(4), 2).text_at("id")
    refused = put_road(manager, "ASP", "DRW", 1080, 1)
    expect refused.status() == 409 and refused.text_at("error") == "trains_too_long"
    expect refused.text_at("bookings.0.id") == host.text_at("id")
    expect refused.text_at("bookings.1.id") == double

    // The run keeps its times, and has no more room for empty trailers.
    expect put_road(manager, "ASP", "DRW", 60, 2).status() == 200
    run = clerk.get("/runs/{host.text_at("runs.0")}")
    expect run.int_at("legs.0.max_trailers") == 2
    expect run.text_at("legs.0.arrives") == host.text_at("arrives")
    enter_pieces(manager, "K2", "ASP")
    expect book(clerk, "ASP", "PUG", on_march(5), 1).text_at("error") == "no_equipment"

    wait(day)
    expect put_road(manager, "ASP", "DRW", 1080, 1).status() == 200
  })
}

test "a road can't be closed while a booking has yet to use it" {
  with_server(() => {
    (clerk, manager) = (open_for_business(), log_in("meg"))
    id = book(clerk, "DRW", "PUG", on_march(2), 1).text_at("id")
    expect manager.delete("/roads/ASP/PUG").text_at("bookings.0.id") == id
    expect cancel(clerk, "/bookings/{id}").status() == 200
    expect manager.delete("/roads/ASP/PUG").status() == 204
  })
}

test "the equipment list says where each piece will be left" {
  with_server(() => {
    clerk = open_for_business()
    expect book(clerk, "DRW", "ADL", on_march(2), 3).status() == 201
    expect clerk.get("/equipment").json_at("items.1")
      == `{"code":"D2","kind":"dolly","depot":"PUG","free_from":"2027-03-03T14:00:00.000Z","in_service":true}`

    trips = clerk.get("/equipment/D2/trips")
    expect trips.int_at("items.size") == 2 and trips.text_at("items.0.to") == "PUG"
    expect clerk.get("/equipment/D9/trips").status() == 404
  })
}

test "a piece is retired once its trips are over, and is then never booked" {
  with_server(() => {
    (clerk, manager) = (open_for_business(), log_in("meg"))
    expect book(clerk, "DRW", "ASP", on_march(2), 1).status() == 201
    expect manager.delete("/equipment/T1").text_at("error") == "piece_in_use"

    wait(day * 2)
    expect manager.delete("/equipment/T1").status() == 204
    expect book(clerk, "ASP", "DRW", on_march(5), 1).text_at("kind") == "trailer"
    expect not clerk.get("/equipment").contains("T1")
    expect add_piece(manager, "T1", "trailer", "ASP").status() == 409

    // T2 has never moved.
    expect manager.delete("/equipment/T2").status() == 204
    expect add_piece(manager, "T2", "trailer", "ASP").status() == 201
  })
}

// Enters depots A, B and C, ten hours apart, with these pieces. Returns a clerk.
fn open_three_depots(at_a: Str, at_b: Str, at_c: Str) -> TestClient {
  manager = log_in("meg")
  for (depot, codes) in [("A", at_a), ("B", at_b), ("C", at_c)] {
    expect manager.put("/depots/{depot}", `{"name":"A depot"}`).status() == 200
    enter_pieces(manager, codes, depot)
  }

  for end in ["A", "C"] { expect put_road(manager, "B", end, 600, 3).status() == 200 }
  expect hire(manager, "col", "clerk").status() == 201
  log_in("col")
}

// Books K1 and T1 from A to B, on to C and back to B, a day apart. Returns a clerk, and the three
// ids.
fn book_three_loads(at_a: Str, at_b: Str = "", at_c: Str = "") -> (TestClient, List<Text>) {
  clerk = open_three_depots("K1 T1 {at_a}", at_b, at_c)
  loads = [("A", "B", 2), ("B", "C", 3), ("C", "B", 4)]
  ids = loads.map(
    ((from, to, day_of_month)) => book(clerk, from, to, on_march(day_of_month), 1).text_at("id")
  )
  (clerk, ids)
}

fn run_of(clerk: TestClient, id: Str) -> Reply {
  clerk.get("/runs/{clerk.get("/bookings/{id}").text_at("runs.0")}")
}

// Each booking's truck and trailer, which its coupling list has to agree with.
fn trucks_and_trailers(clerk: TestClient, ids: [Text]) -> List<Text> {
  ids.map(id => {
    (run, trailer) = (run_of(clerk, id), clerk.get("/bookings/{id}").text_at("trailers.0"))
    expect run.text_at("legs.0.train.0.code") == run.text_at("truck")
    expect run.text_at("legs.0.pick_up.0") == trailer
    "{run.text_at("truck")} {trailer}"
  })
}

fn count_trips(clerk: TestClient, code: Str) -> Int {
  clerk.get("/equipment/{code}/trips").int_at("items.size")
}

fn expect_outcome(reply: Reply, stranded: [Text], changed: [Text]) {
  expect reply.status() == 200
  expect reply.json_at("stranded") == json.encode(stranded)
  expect reply.json_at("changed") == json.encode(changed)
}

fn expect_to_strand(reply: Reply, id: Str) {
  expect reply.status() == 409 and reply.text_at("error") == "would_strand"
  expect reply.int_at("bookings.size") == 1 and reply.text_at("bookings.0.id") == id
}

test "spares stand in after a cancellation, and the runs keep their ids, times and drivers" {
  with_server(() => {
    (clerk, ids) = book_three_loads("", "K2 T2")
    dot_id = hire(log_in("meg"), "dot", "driver").text_at("id")
    expect assign(clerk, run_of(clerk, ids[1]).text_at("id"), dot_id).status() == 200
    runs = ids[1..].map(id => run_of(clerk, id).body)

    path = each("/bookings/{ids[0]}", "/runs/{run_of(clerk, ids[0]).text_at("id")}")
    expect_outcome(clerk.post("{path}/cancel", "\{}"), [], ids[1..])
    expect ids[1..].map(id => run_of(clerk, id).body)
      == runs.map(run => run.replace(`"K1"`, `"K2"`).replace(`"T1"`, `"T2"`))
    expect ["K1", "T1", "K2", "T2"].map(code => count_trips(clerk, code)) == [0, 0, 2, 2]

    fleet = clerk.get("/equipment")
    expect List.filled_by(4, i => fleet.text_at("items.{i}.depot")) == ["A", "B", "A", "B"]
    expect fleet.text_at("items.1.free_from") == "2027-03-04T16:00:00.000Z"
  })
}

test "a refused cancellation gives nobody a stand-in" {
  with_server(() => {
    (clerk, ids) = book_three_loads("", "K2", "K3 T3")
    expect_to_strand(cancel(clerk, "/bookings/{ids[0]}"), ids[1])
    expect trucks_and_trailers(clerk, ids) == ["K1 T1", "K1 T1", "K1 T1"]

    expect_outcome(cancel(clerk, "/bookings/{ids[0]}", [ids[1]]), [ids[1]], [ids[2]])
    expect trucks_and_trailers(clerk, [ids[2]]) == ["K3 T3"] and count_trips(clerk, "K2") == 0
  })
}

fn take_out_of_service(caller: TestClient, code: Str, also_cancel: [Text] = []) -> Reply {
  form = json.object().put("also_cancel", also_cancel)
  caller.post("/equipment/{code}/out-of-service", form.finish())
}

test "the fleet manager takes a truck out of service, and puts it back" {
  with_server(() => {
    (clerk, ids) = book_three_loads("K2")
    (manager, path) = (log_in("meg"), "/equipment/K1/out-of-service")
    expect take_out_of_service(clerk, "K1").status() == 403
    expect_outcome(manager.post(path, "\{}"), [], ids)
    expect_outcome(take_out_of_service(manager, "K1"), [], [])

    kill()
    start([])
    expect clerk.get("/equipment").json_at("items.0.in_service") == "false"
    expect book(clerk, "A", "B", on_march(2), 0).text_at("error") == "no_equipment"

    expect clerk.delete(path).status() == 403
    for _ in 0..2 { expect manager.delete(path).status() == 204 }
    expect run_of(clerk, book(clerk, "A", "B", on_march(2), 0).text_at("id")).text_at("truck")
      == "K1"
    expect trucks_and_trailers(clerk, ids) == ["K2 T1", "K2 T1", "K2 T1"]
  })
}

test "a trailer stays in service until the bookings that it would strand are named" {
  with_server(() => {
    (clerk, ids) = book_three_loads("", "K2 T2")
    manager = log_in("meg")
    expect_to_strand(take_out_of_service(manager, "T1"), ids[0])
    expect clerk.get("/equipment").json_at("items.2.in_service") == "true"

    expect_outcome(take_out_of_service(manager, "T1", [ids[0]]), [ids[0]], ids[1..])
    expect trucks_and_trailers(clerk, ids[1..]) == ["K2 T2", "K2 T2"]
  })
}

test "a truck that's on the road finishes its run, and can then be retired" {
  with_server(() => {
    (clerk, ids) = book_three_loads("", "K2 T2")
    manager = log_in("meg")
    wait(day)
    expect_outcome(take_out_of_service(manager, "K1"), [], ids[1..])
    expect trucks_and_trailers(clerk, ids) == ["K1 T1", "K2 T1", "K2 T1"]
    expect clerk.get("/equipment").text_at("items.0.free_from") == "2027-03-02T16:00:00.000Z"
    expect manager.delete("/equipment/K1").text_at("error") == "piece_in_use"

    wait(day)
    expect manager.delete("/equipment/K1").status() == 204
    for code in ["K1", "K9"] {
      expect take_out_of_service(manager, code).status() == 404
      expect manager.delete("/equipment/{code}/out-of-service").status() == 404
    }
  })
}

test "when a repair and a new load race for the one spare, just one gets it" {
  with_server(() => {
    (clerk, _) = book_three_loads("K2")
    manager = log_in("meg")
    statuses = simulate(only: [], () => tasks.map_index(2, i => {
      if i == 0 {
        take_out_of_service(manager, "K1").status()
      } else {
        book(clerk, "A", "B", on_march(2), 0).status()
      }
    }))

    expect statuses == [200, 409] or statuses == [409, 201]
  })
}

// Road A-B allows three trailers, and B-C allows one. Returns a clerk.
fn open_narrowing(at_a: Str, at_b: Str = "") -> TestClient {
  clerk = open_three_depots(at_a, at_b, "")
  expect put_road(log_in("meg"), "B", "C", 600, 1).status() == 200
  clerk
}

fn choose(caller: TestClient, run_id: Str, truck: Str) -> Reply {
  caller.put("/runs/{run_id}/truck", json.object().put("truck", truck).finish())
}

// The answer is the run as it's then shown, and only its truck has changed.
fn expect_to_choose(clerk: TestClient, run_id: Str, from: Str, to: Str) {
  before = clerk.get("/runs/{run_id}")
  expect before.text_at("truck") == from
  reply = choose(clerk, run_id, to)
  expect reply.status() == 200 and reply.body == before.body.replace("\"{from}\"", "\"{to}\"")
  expect clerk.get("/runs/{run_id}").body == reply.body
}

fn refusal_in(reply: Reply) -> Text { "{reply.status()} {reply.text_at("error")}" }

// The pieces on each of the run's legs, as in "K1 T1 D1 T2".
fn trains_by_leg(clerk: TestClient, run_id: Str) -> List<Text> {
  run = clerk.get("/runs/{run_id}")
  List.filled_by(run.int_at("legs.size"), leg => {
    train = "legs.{leg}.train"
    List.filled_by(run.int_at("{train}.size"), i => run.text_at("{train}.{i}.code")).join(" ")
  })
}

// The piece's `depot` and `free_from` in the equipment list.
fn end_of(clerk: TestClient, code: Str) -> (Text, Moment?) {
  fleet = json.parse(clerk.get("/equipment").body)
  for item in fleet.at("items").items() {
    if item.at("code").text() != code { continue }
    depot = item.at("depot").text()
    if item.at("free_from").opt_text() is none { return (depot, none) }
    return (depot, item.at("free_from").decode<Moment>())
  }

  panic("there's no piece {code}")
}

test "a clerk chooses a run's truck, and the old one is free for another load" {
  with_server(() => {
    clerk = open_narrowing("K1 K2 T1")
    run_id = book(clerk, "A", "B", at_hour(0), 1).text_at("runs.0")
    dot_id = hire(log_in("meg"), "dot", "driver").text_at("id")
    expect assign(clerk, run_id, dot_id).status() == 200
    expect_to_choose(clerk, run_id, "K1", "K2")
    expect trains_by_leg(clerk, run_id) == ["K2 T1"]

    dot = log_in("dot")
    mine = dot.get("/my/runs")
    expect mine.text_at("items.0.truck") == "K2"
    kill()
    start([])
    expect dot.get("/my/runs").body == mine.body

    expect end_of(clerk, "K2") == ("B", at_hour(10)) and count_trips(clerk, "K2") == 1
    expect end_of(clerk, "K1") == ("A", none) and count_trips(clerk, "K1") == 0
    expect trains_by_leg(clerk, book(clerk, "A", "B", at_hour(5), 0).text_at("runs.0")) == ["K1"]
  })
}

test "choosing the same truck, or another and then the first, leaves all as it was" {
  with_server(() => {
    clerk = open_narrowing("K1 K2 T1")
    run_id = book(clerk, "A", "B", at_hour(0), 1).text_at("runs.0")
    paths = "/runs/{run_id} /bookings /equipment /equipment/K1/trips /equipment/K2/trips"
    at_first = paths.words().map(path => clerk.get(path).body)
    expect_to_choose(clerk, run_id, "K1", "K1")
    expect paths.words().map(path => clerk.get(path).body) == at_first

    expect_to_choose(clerk, run_id, "K1", "K2")
    expect_to_choose(clerk, run_id, "K2", "K1")
    expect paths.words().map(path => clerk.get(path).body) == at_first
  })
}

test "a choice that's refused leaves the run its truck" {
  with_server(() => {
    clerk = open_narrowing("K1 T1", "K2")
    run_id = book(clerk, "A", "B", at_hour(0), 1).text_at("runs.0")
    expect refusal_in(choose(clerk, run_id, "K2")) == "409 not_spare"
    for code in [Text(), "T1", "K9", "k1", "K".repeat(60_000)] {
      expect refusal_in(choose(clerk, run_id, code)) == "400 not_a_truck"
      expect choose(clerk, "nothing", code).status() == 404
    }

    dot_id = hire(log_in("meg"), "dot", "driver").text_at("id")
    expect assign(clerk, run_id, dot_id).status() == 200
    expect choose(log_in("dot"), run_id, "K1").status() == 403
    expect trains_by_leg(clerk, run_id) == ["K1 T1"]
  })
}

test "a truck that's on its way can be chosen if it arrives in time" {
  with_server(() => {
    clerk = open_narrowing("K1 T1", "K2 K3")
    run_id = book(clerk, "A", "B", at_hour(10), 1).text_at("runs.0")
    for hour, truck in ["K2", "K3"] {
      expect trains_by_leg(clerk, book(clerk, "B", "A", at_hour(hour), 0).text_at("runs.0"))
        == [truck]
    }

    expect refusal_in(choose(clerk, run_id, "K3")) == "409 not_spare"
    expect_to_choose(clerk, run_id, "K1", "K2")
    expect end_of(clerk, "K2") == ("B", at_hour(20)) and count_trips(clerk, "K2") == 2
  })
}

test "a run's truck can be chosen after another run of its booking has left" {
  with_server(() => {
    clerk = open_narrowing("K1 T1 T2 D1", "K2 K3")
    booked = book(clerk, "A", "C", at_hour(0), 2)
    wait(20h)
    expect refusal_in(choose(clerk, booked.text_at("runs.0"), "K3")) == "409 already_left"
    expect_to_choose(clerk, booked.text_at("runs.1"), "K2", "K3")
    expect end_of(clerk, "K2") == ("B", none) and count_trips(clerk, "K2") == 0
  })
}

test "a chosen truck pulls the run's empty trailers" {
  with_server(() => {
    clerk = open_narrowing("K1 K2 T1 T2 D1", "K3")
    run_id = book(clerk, "A", "C", at_hour(0), 1).text_at("runs.0")
    other = book(clerk, "B", "A", at_hour(20), 1)
    expect_to_choose(clerk, run_id, "K1", "K2")
    expect trains_by_leg(clerk, run_id) == ["K2 T1 D1 T2", "K2 T1"]
    expect trains_by_leg(clerk, other.text_at("runs.0")) == ["K3 T2"]
    expect other.json_at("empties_on") == "[\"{run_id}\"]"
    expect clerk.get("/bookings/{other.text_at("id")}").body == other.body
  })
}

test "the fleet manager chooses a truck, which goes on with the old one's later runs" {
  with_server(() => {
    (clerk, ids) = book_three_loads("K2", "K3")
    expect_to_choose(log_in("meg"), run_of(clerk, ids[0]).text_at("id"), "K1", "K2")
    expect trucks_and_trailers(clerk, ids) == ["K2 T1", "K2 T1", "K2 T1"]
  })
}

test "when two choices and a new load race for the one spare truck, no truck is given twice" {
  with_server(() => {
    clerk = open_narrowing("K1 K2 K3")
    run_ids = List.filled_by(2, _ => book(clerk, "A", "B", at_hour(0), 0).text_at("runs.0"))
    statuses = simulate(only: [], () => tasks.map_index(3, i => {
      reply = if i < 2 {
        choose(clerk, run_ids[i], "K3")
      } else {
        book(clerk, "A", "B", at_hour(0), 0)
      }

      reply.status()
    }))

    expect statuses == [200, 409, 201] or statuses == [409, 200, 201] or statuses == [409, 409, 201]
    for i, run_id in run_ids {
      expect (trains_by_leg(clerk, run_id) == ["K3"]) == (statuses[i] == 200)
    }

    expect ["K1", "K2", "K3"].all(code => count_trips(clerk, code) == 1)
  })
}

// Everyone works for one company, so this sets up a team with its own depots. The next two tests
// find each route by themselves, including any that's added.
fn set_up_team(name: Str) -> Customer {
  manager = log_in("meg")
  tag = name.upper_ascii()
  (north, south, east) = ("N-{tag}", "S-{tag}", "E-{tag}")
  for code in [north, south, east] {
    expect manager.put("/depots/{code}", json.object().put("name", name).finish()).status() == 200
  }

  for code in [south, east] { expect put_road(manager, north, code, 60, 2).status() == 200 }
  for code in "K1 K2 T1 T2 T3 D1".words() {
    expect add_piece(manager, "{code}-{tag}", kind_of(code).name, north).status() == 201
  }

  expect hire(manager, "{name}clerk", "clerk").status() == 201
  driver_id = hire(manager, "{name}driver", "driver").text_at("id")
  password = "{name}driver password"
  expect set_password(manager, driver_id, password).status() == 204
  form = json.object().put("old_password", password).put("new_password", password).finish()
  expect log_in("{name}driver").post("/password", form).status() == 200

  (clerk, driver) = (log_in("{name}clerk"), log_in("{name}driver"))
  run_id = book(clerk, north, south, on_march(20), 1).text_at("runs.0")
  expect assign(clerk, run_id, driver_id).status() == 200
  expect book(clerk, south, north, on_march(22), 2).status() == 201
  expect choose(clerk, run_id, "K2-{tag}").status() == 200
  expect take_out_of_service(manager, "T3-{tag}").status() == 200
  expect manager.delete("/equipment/T3-{tag}/out-of-service").status() == 204
  expect add_piece(manager, "SOLD-{tag}", "truck", north).status() == 201
  expect manager.delete("/equipment/SOLD-{tag}").status() == 204

  Customer {
    people: [manager, clerk, driver],
    refused: [
      (clerk, "POST PUT DELETE /* except /bookings/* /runs/* /login /logout /password"),
      (driver, "/* except /my/runs /runs/:id /login /logout /password /healthz"),
    ],
  }
}

test "each route refuses the roles that may not use it" {
  set_time_limit(5m)
  access_test.run(with_server, set_up_team, [:shared("/*")])
}

// This sends thousands of generated requests, and fails if one breaks a rule in state.stet, causes
// a panic or gets a 500.
test "no sequence of requests breaks a rule" (seed: request_search.Seed) {
  set_time_limit(5m)
  request_search.run(with_server, seed, set_up_team)
}
