// A scene runs the real server on a simulated network, disk and clock, which starts on 2027-03-01
// just after 09:00 UTC. The scenes here try every route, and scenes/ has those on each subject.
import json
import server/access_test { Customer }
import server/request_search
import server/scenarios
import ./samples { kind_of }
import ./scenes/helpers {
  add_piece, assign, book, choose, hire, log_in, on_march, put_road, set_password,
  take_out_of_service,
}

with scenarios

pub fn with_server(scene: fn()) {
  settings = ["MANAGER_NAME=meg", "MANAGER_PASSWORD=meg password"]
  scenarios.run(main, settings: settings, scene)
}

// Everyone works for one company, so this sets up a team with its own depots. The next two tests
// find each route by themselves, including any that's added.
fn set_up_team(name: Str) -> Customer {
  manager = log_in("meg")
  tag = name.upper_ascii()
  (north, south, east) = ("N-{tag}", "S-{tag}", "E-{tag}")
  for code in [north, south, east] {
    expect manager.put("/depots/{code}", json.object().put("name", name).finish()).status() == 200
  }

  for code in [south, east] { expect put_road(manager, north, code, 60, 2).status() == 200 }
  for code in "K1 K2 T1 T2 T3 D1".words() {
    expect add_piece(manager, "{code}-{tag}", kind_of(code).name, north).status() == 201
  }

  expect hire(manager, "{name}clerk", "clerk").status() == 201
  driver_id = hire(manager, "{name}driver", "driver").text_at("id")
  password = "{name}driver password"
  expect set_password(manager, driver_id, password).status() == 204
  form = json.object().put("old_password", password).put("new_password", password).finish()
  expect log_in("{name}driver").post("/password", form).status() == 200

  (clerk, driver) = (log_in("{name}clerk"), log_in("{name}driver"))
  run_id = book(clerk, north, south, on_march(20), 1).text_at("runs.0")
  expect assign(clerk, run_id, driver_id).status() == 200
  expect book(clerk, south, north, on_march(22), 2).status() == 201
  expect choose(clerk, run_id, "K2-{tag}").status() == 200
  expect take_out_of_service(manager, "T3-{tag}").status() == 200
  expect manager.delete("/equipment/T3-{tag}/out-of-service").status() == 204
  expect add_piece(manager, "SOLD-{tag}", "truck", north).status() == 201
  expect manager.delete("/equipment/SOLD-{tag}").status() == 204

  Customer {
    people: [manager, clerk, driver],
    refused: [
      (clerk, "POST PUT DELETE /* except /bookings/* /runs/* /login /logout /password"),
      (driver, "/* except /my/runs /runs/:id /login /logout /password /healthz"),
    ],
  }
}

test "each route refuses the roles that may not use it" {
  set_time_limit(5m)
  access_test.run(with_server, set_up_team, [:shared("/*")])
}

// This sends thousands of generated requests, and fails if one breaks a rule in state.stet, causes
// a panic or gets a 500.
test "no sequence of requests breaks a rule" (seed: request_search.Seed) {
  set_time_limit(5m)
  request_search.run(with_server, seed, set_up_team)
}
