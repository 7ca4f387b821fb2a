// These tests run the real server on a simulated network, disk and clock, which starts on
// 2027-03-01 just after 09:00 UTC.
import json
import server/scenarios { Reply, TestClient, anonymous, as_user }

with scenarios

fn with_server(scene: fn()) {
  settings = ["MANAGER_NAME=meg", "MANAGER_PASSWORD=meg password"]
  scenarios.run(main, settings: settings, scene)
}

fn log_in(name: Str) -> TestClient {
  as_user(name)
    .with_login(anonymous().post("/login", "name={name}&password={name}+password", :form))
}

test "the fleet manager enters a depot, and a stranger can't" {
  with_server(() => {
    manager = log_in("meg")
    expect manager.put("/depots/ASP", `{"name":"Alice Springs"}`).text_at("code") == "ASP"
    expect manager.put("/depots/ASP", `{"name":" "}`).status() == 400
    expect anonymous().put("/depots/DRW", `{"name":"Darwin"}`).status() == 401
  })
}

fn hire(manager: TestClient, name: Str, role: Str) -> Reply {
  form = json.object().put("name", name).put("password", "{name} password").put("role", role)
  manager.post("/staff", form.finish())
}

test "the fleet manager hires and dismisses staff" {
  with_server(() => {
    manager = log_in("meg")
    clerk_id = hire(manager, "col", "clerk").text_at("id")
    expect hire(manager, "col", "driver").status() == 409
    expect hire(manager, "max", "manager").status() == 400
    expect hire(manager, "dot", "driver").text_at("role") == "driver"

    clerk = log_in("col")
    expect clerk.get("/staff").int_at("staff.size") == 3
    expect hire(clerk, "dan", "driver").status() == 403
    expect clerk.put("/depots/ASP", `{"name":"Alice Springs"}`).status() == 403
    expect log_in("dot").get("/staff").status() == 403

    expect manager.delete("/staff/{clerk_id}").status() == 204
    expect clerk.get("/staff").status() == 401
    expect manager.get("/staff").int_at("staff.size") == 2
  })
}

test "staff can replace the password that they were given" {
  with_server(() => {
    expect hire(log_in("meg"), "dot", "driver").status() == 201
    form = `{"old_password":"dot password","new_password":"something else"}`
    expect log_in("dot").post("/password", form).status() == 200
    expect anonymous().post("/login", `{"name":"dot","password":"dot password"}`).status() == 401
    login = anonymous().post("/login", `{"name":"dot","password":"something else"}`)
    expect login.text_at("role") == "driver"
  })
}
