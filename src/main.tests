// These tests run the real server on a simulated network, disk and clock, which starts on
// 2027-03-01 just after 09:00 UTC.
import server/scenarios { TestClient, anonymous, as_user }

with scenarios

fn with_server(scene: fn()) {
  settings = ["MANAGER_NAME=meg", "MANAGER_PASSWORD=meg password"]
  scenarios.run(main, settings: settings, scene)
}

fn log_in(name: Str) -> TestClient {
  as_user(name)
    .with_login(anonymous().post("/login", "name={name}&password={name}+password", :form))
}

test "the fleet manager enters a depot, and a stranger can't" {
  with_server(() => {
    manager = log_in("meg")
    expect manager.put("/depots/ASP", `{"name":"Alice Springs"}`).text_at("code") == "ASP"
    expect manager.put("/depots/ASP", `{"name":" "}`).status() == 400
    expect anonymous().put("/depots/DRW", `{"name":"Darwin"}`).status() == 401
  })
}
