// Choosing another truck for a run.
import json
import tasks
import server/scenarios { TestClient, kill, start, wait }
import /src/main { with_server }
import ./helpers {
  assign, at_hour, book, book_three_loads, choose, count_trips, hire, log_in, open_three_depots,
  put_road, refusal_in, run_of, trains_by_leg, trucks_and_trailers,
}

with scenarios

// Road A-B allows three trailers, and B-C allows one. Returns a clerk.
fn open_narrowing(at_a: Str, at_b: Str = "") -> TestClient {
  clerk = open_three_depots(at_a, at_b, "")
  expect put_road(log_in("meg"), "B", "C", 600, 1).status() == 200
  clerk
}

// The answer is the run as it's then shown, and only its truck has changed.
fn expect_to_choose(clerk: TestClient, run_id: Str, from: Str, to: Str) {
  before = clerk.get("/runs/{run_id}")
  expect before.text_at("truck") == from
  reply = choose(clerk, run_id, to)
  expect reply.status() == 200 and reply.body == before.body.replace("\"{from}\"", "\"{to}\"")
  expect clerk.get("/runs/{run_id}").body == reply.body
}

// The piece's `depot` and `free_from` in the equipment list.
fn end_of(clerk: TestClient, code: Str) -> (Text, Moment?) {
  fleet = json.parse(clerk.get("/equipment").body)
  for item in fleet.at("items").items() {
    if item.at("code").text() != code { continue }
    depot = item.at("depot").text()
    if item.at("free_from").opt_text() is none { return (depot, none) }
    return (depot, item.at("free_from").decode<Moment>())
  }

  panic("there's no piece {code}")
}

test "a clerk chooses a run's truck, and the old one is free for another load" {
  with_server(() => {
    clerk = open_narrowing("K1 K2 T1")
    run_id = book(clerk, "A", "B", at_hour(0), 1).text_at("runs.0")
    dot_id = hire(log_in("meg"), "dot", "driver").text_at("id")
    expect assign(clerk, run_id, dot_id).status() == 200
    expect_to_choose(clerk, run_id, "K1", "K2")
    expect trains_by_leg(clerk, run_id) == ["K2 T1"]

    dot = log_in("dot")
    mine = dot.get("/my/runs")
    expect mine.text_at("items.0.truck") == "K2"
    kill()
    start([])
    expect dot.get("/my/runs").body == mine.body

    expect end_of(clerk, "K2") == ("B", at_hour(10)) and count_trips(clerk, "K2") == 1
    expect end_of(clerk, "K1") == ("A", none) and count_trips(clerk, "K1") == 0
    expect trains_by_leg(clerk, book(clerk, "A", "B", at_hour(5), 0).text_at("runs.0")) == ["K1"]
  })
}

test "choosing the same truck, or another and then the first, leaves all as it was" {
  with_server(() => {
    clerk = open_narrowing("K1 K2 T1")
    run_id = book(clerk, "A", "B", at_hour(0), 1).text_at("runs.0")
    paths = "/runs/{run_id} /bookings /equipment /equipment/K1/trips /equipment/K2/trips"
    at_first = paths.words().map(path => clerk.get(path).body)
    expect_to_choose(clerk, run_id, "K1", "K1")
    expect paths.words().map(path => clerk.get(path).body) == at_first

    expect_to_choose(clerk, run_id, "K1", "K2")
    expect_to_choose(clerk, run_id, "K2", "K1")
    expect paths.words().map(path => clerk.get(path).body) == at_first
  })
}

test "a choice that's refused leaves the run its truck" {
  with_server(() => {
    clerk = open_narrowing("K1 T1", "K2")
    run_id = book(clerk, "A", "B", at_hour(0), 1).text_at("runs.0")
    expect refusal_in(choose(clerk, run_id, "K2")) == "409 not_spare"
    for code in [Text(), "T1", "K9", "k1", "K".repeat(60_000)] {
      expect refusal_in(choose(clerk, run_id, code)) == "400 not_a_truck"
      expect choose(clerk, "nothing", code).status() == 404
    }

    dot_id = hire(log_in("meg"), "dot", "driver").text_at("id")
    expect assign(clerk, run_id, dot_id).status() == 200
    expect choose(log_in("dot"), run_id, "K1").status() == 403
    expect trains_by_leg(clerk, run_id) == ["K1 T1"]
  })
}

test "a truck that's on its way can be chosen if it arrives in time" {
  with_server(() => {
    clerk = open_narrowing("K1 T1", "K2 K3")
    run_id = book(clerk, "A", "B", at_hour(10), 1).text_at("runs.0")
    for hour, truck in ["K2", "K3"] {
      expect trains_by_leg(clerk, book(clerk, "B", "A", at_hour(hour), 0).text_at("runs.0"))
        == [truck]
    }

    expect refusal_in(choose(clerk, run_id, "K3")) == "409 not_spare"
    expect_to_choose(clerk, run_id, "K1", "K2")
    expect end_of(clerk, "K2") == ("B", at_hour(20)) and count_trips(clerk, "K2") == 2
  })
}

test "a run's truck can be chosen after another run of its booking has left" {
  with_server(() => {
    clerk = open_narrowing("K1 T1 T2 D1", "K2 K3")
    booked = book(clerk, "A", "C", at_hour(0), 2)
    wait(20h)
    expect refusal_in(choose(clerk, booked.text_at("runs.0"), "K3")) == "409 already_left"
    expect_to_choose(clerk, booked.text_at("runs.1"), "K2", "K3")
    expect end_of(clerk, "K2") == ("B", none) and count_trips(clerk, "K2") == 0
  })
}

test "a chosen truck pulls the run's empty trailers" {
  with_server(() => {
    clerk = open_narrowing("K1 K2 T1 T2 D1", "K3")
    run_id = book(clerk, "A", "C", at_hour(0), 1).text_at("runs.0")
    other = book(clerk, "B", "A", at_hour(20), 1)
    expect_to_choose(clerk, run_id, "K1", "K2")
    expect trains_by_leg(clerk, run_id) == ["K2 T1 D1 T2", "K2 T1"]
    expect trains_by_leg(clerk, other.text_at("runs.0")) == ["K3 T2"]
    expect other.json_at("empties_on") == "[\"{run_id}\"]"
    expect clerk.get("/bookings/{other.text_at("id")}").body == other.body
  })
}

test "the fleet manager chooses a truck, which goes on with the old one's later runs" {
  with_server(() => {
    (clerk, ids) = book_three_loads("K2", "K3")
    expect_to_choose(log_in("meg"), run_of(clerk, ids[0]).text_at("id"), "K1", "K2")
    expect trucks_and_trailers(clerk, ids) == ["K2 T1", "K2 T1", "K2 T1"]
  })
}

test "when two choices and a new load race for the one spare truck, no truck is given twice" {
  with_server(() => {
    clerk = open_narrowing("K1 K2 K3")
    run_ids = List.filled_by(2, _ => book(clerk, "A", "B", at_hour(0), 0).text_at("runs.0"))
    statuses = simulate(only: [], () => tasks.map_index(3, i => {
      reply = if i < 2 {
        choose(clerk, run_ids[i], "K3")
      } else {
        book(clerk, "A", "B", at_hour(0), 0)
      }

      reply.status()
    }))

    expect statuses == [200, 409, 201] or statuses == [409, 200, 201] or statuses == [409, 409, 201]
    for i, run_id in run_ids {
      expect (trains_by_leg(clerk, run_id) == ["K3"]) == (statuses[i] == 200)
    }

    expect ["K1", "K2", "K3"].all(code => count_trips(clerk, code) == 1)
  })
}
