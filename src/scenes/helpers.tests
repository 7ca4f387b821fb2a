// What the scenes in this folder share. A helper for just one subject is at the top of its file.
import json
import time
import server/scenarios { Reply, TestClient, anonymous, as_user }
import /src/samples { kind_of }

// ## Times

// Hour 0 is just under 15 hours after a scene starts.
pub fn at_hour(hour: Int) -> Moment {
  first = time.parse("2027-03-02T00:00:00Z") else panic("it's a valid time")
  first + 1h * hour
}

// 06:00 on a day of March 2027.
pub fn on_march(day_of_month: Int) -> Moment { at_hour(24 * (day_of_month - 2) + 6) }

// ## Requests

pub fn log_in(name: Str) -> TestClient {
  as_user(name)
    .with_login(anonymous().post("/login", "name={name}&password={name}+password", :form))
}

pub fn hire(manager: TestClient, name: Str, role: Str) -> Reply {
  form = json.object().put("name", name).put("password", "{name} password").put("role", role)
  manager.post("/staff", form.finish())
}

pub fn set_password(caller: TestClient, id: Str, password: Str = "a brand new password") -> Reply {
  caller.put("/staff/{id}/password", json.object().put("password", password).finish())
}

pub fn put_road(manager: TestClient, from: Str, to: Str, minutes: Int, max_trailers: Int) -> Reply {
  form = json.object().put("minutes", minutes).put("max_trailers", max_trailers)
  manager.put("/roads/{from}/{to}", form.finish())
}

pub fn add_piece(manager: TestClient, code: Str, kind: Str, depot: Str) -> Reply {
  form = json.object().put("code", code).put("kind", kind).put("depot", depot)
  manager.post("/equipment", form.finish())
}

pub fn take_out_of_service(caller: TestClient, code: Str, also_cancel: [Text] = []) -> Reply {
  form = json.object().put("also_cancel", also_cancel)
  caller.post("/equipment/{code}/out-of-service", form.finish())
}

pub fn book(clerk: TestClient, from: Str, to: Str, departs: Moment, trailers: Int) -> Reply {
  form = json.object().put("customer", "Top End Mangoes").put("from", from).put("to", to)
  clerk.post("/bookings", form.put("departs", "{departs}").put("trailers", trailers).finish())
}

pub fn cancel(clerk: TestClient, path: Str, also_cancel: [Text] = []) -> Reply {
  clerk.post("{path}/cancel", json.object().put("also_cancel", also_cancel).finish())
}

pub fn assign(clerk: TestClient, run_id: Str, driver_id: Str) -> Reply {
  clerk.put("/runs/{run_id}/driver", json.object().put("driver", driver_id).finish())
}

pub fn choose(caller: TestClient, run_id: Str, truck: Str) -> Reply {
  caller.put("/runs/{run_id}/truck", json.object().put("truck", truck).finish())
}

// ## Setting up

// `codes` is a list such as "K1 T1".
pub fn enter_pieces(manager: TestClient, codes: Str, depot: Str) {
  for code in codes.words() {
    expect add_piece(manager, code, kind_of(code).name, depot).status() == 201
  }
}

// Enters a highway on which three trailers may go from Darwin to Port Augusta, and two from there
// to Adelaide.
pub fn enter_highway(manager: TestClient) {
  for code in ["DRW", "ASP", "PUG", "ADL"] {
    expect manager.put("/depots/{code}", `{"name":"A depot"}`).status() == 200
  }

  expect put_road(manager, "DRW", "ASP", 1080, 3).status() == 200
  expect put_road(manager, "ASP", "PUG", 840, 3).status() == 200
  expect put_road(manager, "PUG", "ADL", 240, 2).status() == 200
}

// Enters the highway, with a triple's pieces at Darwin, and returns a clerk.
pub fn open_for_business() -> TestClient {
  manager = log_in("meg")
  enter_highway(manager)
  enter_pieces(manager, "K1 T1 T2 T3 D1 D2", "DRW")
  expect hire(manager, "col", "clerk").status() == 201
  log_in("col")
}

// Enters depots A, B and C, ten hours apart, with these pieces. Returns a clerk.
pub fn open_three_depots(at_a: Str, at_b: Str, at_c: Str) -> TestClient {
  manager = log_in("meg")
  for (depot, codes) in [("A", at_a), ("B", at_b), ("C", at_c)] {
    expect manager.put("/depots/{depot}", `{"name":"A depot"}`).status() == 200
    enter_pieces(manager, codes, depot)
  }

  for end in ["A", "C"] { expect put_road(manager, "B", end, 600, 3).status() == 200 }
  expect hire(manager, "col", "clerk").status() == 201
  log_in("col")
}

// The same depots, an hour apart. Road A-B has this limit, and B-C allows three trailers.
pub fn open_short_roads(limit: Int, at_a: Str, at_b: Str = "") -> TestClient {
  (clerk, manager) = (open_three_depots(at_a, at_b, ""), log_in("meg"))
  expect put_road(manager, "A", "B", 60, limit).status() == 200
  expect put_road(manager, "B", "C", 60, 3).status() == 200
  clerk
}

// Books K1 and T1 from A to B, on to C and back to B, a day apart. Returns a clerk, and the three
// ids.
pub fn book_three_loads(at_a: Str, at_b: Str = "", at_c: Str = "") -> (TestClient, List<Text>) {
  clerk = open_three_depots("K1 T1 {at_a}", at_b, at_c)
  loads = [("A", "B", 2), ("B", "C", 3), ("C", "B", 4)]
  ids = loads.map(
    ((from, to, day_of_month)) => book(clerk, from, to, on_march(day_of_month), 1).text_at("id")
  )
  (clerk, ids)
}

// ## Reading back

pub fn run_of(clerk: TestClient, id: Str) -> Reply {
  clerk.get("/runs/{clerk.get("/bookings/{id}").text_at("runs.0")}")
}

// The pieces on each of the run's legs, as in "K1 T1 D1 T2".
pub fn trains_by_leg(clerk: TestClient, run_id: Str) -> List<Text> {
  run = clerk.get("/runs/{run_id}")
  List.filled_by(run.int_at("legs.size"), leg => {
    train = "legs.{leg}.train"
    List.filled_by(run.int_at("{train}.size"), i => run.text_at("{train}.{i}.code")).join(" ")
  })
}

// Each booking's truck and trailer, which its coupling list has to agree with.
pub fn trucks_and_trailers(clerk: TestClient, ids: [Text]) -> List<Text> {
  ids.map(id => {
    (run, trailer) = (run_of(clerk, id), clerk.get("/bookings/{id}").text_at("trailers.0"))
    expect run.text_at("legs.0.train.0.code") == run.text_at("truck")
    expect run.text_at("legs.0.pick_up.0") == trailer
    "{run.text_at("truck")} {trailer}"
  })
}

pub fn count_trips(clerk: TestClient, code: Str) -> Int {
  clerk.get("/equipment/{code}/trips").int_at("items.size")
}

pub fn refusal_in(reply: Reply) -> Text { "{reply.status()} {reply.text_at("error")}" }

pub fn expect_outcome(reply: Reply, stranded: [Text], changed: [Text]) {
  expect reply.status() == 200
  expect reply.json_at("stranded") == json.encode(stranded)
  expect reply.json_at("changed") == json.encode(changed)
}

pub fn expect_to_strand(reply: Reply, id: Str) {
  expect reply.status() == 409 and reply.text_at("error") == "would_strand"
  expect reply.int_at("bookings.size") == 1 and reply.text_at("bookings.0.id") == id
}
