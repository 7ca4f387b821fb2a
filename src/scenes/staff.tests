// Hiring, sessions, passwords and dismissals.
import json
import tasks
import server/scenarios { Reply, TestClient, anonymous, as_user, kill, move_clock, start }
import /src/main { with_server }
import ./helpers { assign, book, hire, log_in, on_march, open_for_business, set_password }

with scenarios

fn try_password(name: Str, password: Str) -> Reply {
  anonymous().post("/login", json.object().put("name", name).put("password", password).finish())
}

fn start_with_manager(name: Str) {
  start(["MANAGER_NAME={name}", "MANAGER_PASSWORD={name} password"])
}

fn id_of(name: Str) -> Text { try_password(name, "{name} password").text_at("id") }

fn staff_names(clerk: TestClient) -> List<Text> {
  list = clerk.get("/staff")
  List.filled_by(list.int_at("staff.size"), i => list.text_at("staff.{i}.name"))
}

test "the fleet manager hires and dismisses staff" {
  with_server(() => {
    manager = log_in("meg")
    clerk_id = hire(manager, "col", "clerk").text_at("id")
    expect hire(manager, "col", "driver").status() == 409
    expect hire(manager, "max", "manager").status() == 400
    expect hire(manager, "dot", "driver").text_at("role") == "driver"

    clerk = log_in("col")
    expect clerk.get("/staff").int_at("staff.size") == 3
    expect hire(clerk, "dan", "driver").status() == 403
    expect clerk.put("/depots/ASP", `{"name":"Alice Springs"}`).status() == 403
    expect log_in("dot").get("/staff").status() == 403

    expect manager.delete("/staff/{clerk_id}").status() == 204
    expect clerk.get("/staff").status() == 401
    expect manager.get("/staff").int_at("staff.size") == 2
  })
}

test "staff can replace the password that they were given" {
  with_server(() => {
    expect hire(log_in("meg"), "dot", "driver").status() == 201
    form = `{"old_password":"dot password","new_password":"something else"}`
    expect log_in("dot").post("/password", form).status() == 200
    expect anonymous().post("/login", `{"name":"dot","password":"dot password"}`).status() == 401
    login = anonymous().post("/login", `{"name":"dot","password":"something else"}`)
    expect login.text_at("role") == "driver"
  })
}

test "the fleet manager gives a driver a new password, and he keeps his run" {
  with_server(() => {
    (clerk, manager) = (open_for_business(), log_in("meg"))
    dan_id = hire(manager, "dan", "driver").text_at("id")
    run_id = book(clerk, "DRW", "ASP", on_march(2), 1).text_at("runs.0")
    expect assign(clerk, run_id, dan_id).status() == 200
    (dan, other_session) = (log_in("dan"), log_in("dan"))
    staff = manager.get("/staff").body

    for caller in [clerk, dan] { expect set_password(caller, dan_id).status() == 403 }
    expect set_password(manager, dan_id, "short").status() == 400
    expect dan.get("/my/runs").status() == 200
      and try_password("dan", "dan password").status() == 200

    expect set_password(manager, dan_id).status() == 204
    for session in [dan, other_session] { expect session.get("/my/runs").status() == 401 }
    expect try_password("dan", "dan password").status() == 401
    back_in = as_user("dan").with_login(try_password("dan", "a brand new password"))
    expect back_in.get("/my/runs").text_at("items.0.id") == run_id
    expect clerk.get("/staff").body == staff

    expect manager.delete("/staff/{dan_id}").status() == 204
    expect set_password(manager, dan_id).status() == 404
    expect set_password(manager, "nobody").status() == 404
  })
}

test "a new password is refused just as it would be in hiring" {
  with_server(() => {
    manager = log_in("meg")
    col_id = hire(manager, "col", "clerk").text_at("id")
    for password in [Text(), "short", "password", "x".repeat(5_000)] {
      form = json.object().put("name", "dan").put("password", password).put("role", "driver")
      refused = set_password(manager, col_id, password)
      expect refused.status() == 400 and refused.body == manager.post("/staff", form.finish()).body
    }
  })
}

test "someone with the old password can't keep a way in by racing the new one" {
  with_server(() => {
    manager = log_in("meg")
    col_id = hire(manager, "col", "clerk").text_at("id")
    thief = log_in("col")
    replies = simulate(only: [], () => tasks.map_index(3, i => match i {
      0 => set_password(manager, col_id)
      1 => try_password("col", "col password")
      else =>
        thief.post("/password", `{"old_password":"col password","new_password":"something else"}`)
    }))

    expect replies[0].status() == 204
    for reply in replies[1..] {
      if reply.status() == 200 { expect thief.with_login(reply).get("/staff").status() == 401 }
    }

    expect try_password("col", "a brand new password").text_at("role") == "clerk"
  })
}

test "a fleet manager dismisses an earlier one, who stays out" {
  with_server(() => {
    start_with_manager("max")
    (meg, successor, meg_id, max_id) = (log_in("meg"), log_in("max"), id_of("meg"), id_of("max"))
    for caller in [meg, successor] {
      expect caller.delete("/staff/{max_id}").status() == 403
      for id in [meg_id, max_id] { expect set_password(caller, id).status() == 403 }
    }

    expect staff_names(meg) == ["meg", "max"]
    expect successor.delete("/staff/{meg_id}").status() == 204
    expect set_password(successor, meg_id).status() == 404
    for has_restarted in [false, true] {
      if has_restarted { start_with_manager("meg") }
      expect meg.get("/staff").status() == 401
        and try_password("meg", "meg password").status() == 401
      expect staff_names(log_in("max")) == ["max"]
    }
  })
}

test "later staff can't dismiss a fleet manager, and any fleet manager can dismiss them" {
  with_server(() => {
    (meg, meg_id) = (log_in("meg"), id_of("meg"))
    col_id = hire(meg, "col", "clerk").text_at("id")
    start_with_manager("col")  // The name is taken, so this adds nobody.
    expect log_in("col").delete("/staff/{meg_id}").status() == 403

    start_with_manager("max")
    manager = log_in(each("meg", "max"))
    expect manager.delete("/staff/nobody").status() == 404
    expect manager.delete("/staff/{col_id}").status() == 204
    expect try_password("col", "col password").status() == 403
  })
}

test "a fleet manager who's added after the clock is set back is still the later one" {
  with_server(() => {
    meg_id = id_of("meg")
    kill()
    move_clock(-48h)
    start_with_manager("max")
    expect log_in("meg").delete("/staff/{id_of("max")}").status() == 403
    expect log_in("max").delete("/staff/{meg_id}").status() == 204
  })
}

test "when fleet managers all dismiss one another at once, just the newest is left" {
  with_server(() => {
    names = ["meg", "max", "abe"]
    for name in names[1..] { start_with_manager(name) }
    (managers, ids) = (names.map(name => log_in(name)), names.map(name => id_of(name)))
    _ = simulate(
      only: [],
      () => tasks.map_index(9, i => managers[i / 3].delete("/staff/{ids[i % 3]}")),
    )
    expect staff_names(managers[2]) == ["abe"]
  })
}

test "signing out ends just that session" {
  with_server(() => {
    expect hire(log_in("meg"), "col", "clerk").status() == 201
    (first, second) = (log_in("col"), log_in("col"))
    expect first.post("/logout", "").status() == 204
    expect first.get("/bookings").status() == 401 and second.get("/bookings").status() == 200
  })
}
