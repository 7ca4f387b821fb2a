// Booking loads, and listing them.
import tasks
import server/scenarios { day, kill, start, wait }
import /src/main { with_server }
import ./helpers {
  book, enter_pieces, log_in, on_march, open_for_business, open_short_roads, refusal_in,
}

with scenarios

test "a clerk books a triple from Darwin to Adelaide" {
  with_server(() => {
    clerk = open_for_business()
    booked = book(clerk, "DRW", "ADL", on_march(2), 3)
    expect booked.status() == 201 and booked.json_at("trailers") == `["T1","T2","T3"]`
    expect booked.text_at("arrives") == "2027-03-04T02:00:00.000Z"

    run = clerk.get("/runs/{booked.text_at("runs.0")}")
    sizes = List.filled_by(run.int_at("legs.size"), i => run.int_at("legs.{i}.train.size"))
    expect sizes == [6, 6, 4, 1, 2]

    for status in ["booked", "under_way", "under_way", "delivered"] {
      expect clerk.get("/bookings/{booked.text_at("id")}").text_at("status") == status
      wait(day)
    }
  })
}

test "a load that can't be booked is refused with the reason, and holds nothing" {
  with_server(() => {
    clerk = open_for_business()
    expect log_in("meg").put("/depots/HBA", `{"name":"Hobart"}`).status() == 200
    expect book(clerk, "DRW", "HBA", on_march(2), 1).text_at("error") == "no_route"
    expect book(clerk, "DRW", "MEL", on_march(2), 1).status() == 404
    expect book(clerk, "DRW", "DRW", on_march(2), 1).text_at("error") == "same_depot"
    expect book(clerk, "DRW", "ASP", on_march(1), 1).text_at("error") == "bad_departure"
    expect book(clerk, "DRW", "ASP", on_march(2), -1).status() == 400

    short = book(clerk, "DRW", "ASP", on_march(2), 4)
    expect short.status() == 409
    expect short.text_at("message") == "DRW will be a trailer short at 2027-03-02T06:00:00.000Z"
    expect book(clerk, "DRW", "ASP", on_march(2), 3).status() == 201
  })
}

test "bookings are listed in order of departure" {
  with_server(() => {
    clerk = open_for_business()
    enter_pieces(log_in("meg"), "K2", "ADL")
    expect book(clerk, "DRW", "ASP", on_march(5), 1).status() == 201
    expect book(clerk, "ADL", "PUG", on_march(3), 0).status() == 201
    expect clerk.get("/bookings").text_at("items.0.from") == "ADL"
    expect clerk.get("/bookings?since=2027-03-04T00:00:00Z").text_at("items.0.from") == "DRW"
  })
}

test "when clerks race for the one truck, just one gets it" {
  with_server(() => {
    clerk = open_for_business()
    statuses = simulate(
      only: [],
      () => tasks.map_index(3, _ => book(clerk, "DRW", "ASP", on_march(2), 1).status()),
    )
    expect statuses.sorted() == [201, 409, 409]
  })
}

test "whatever fails, an acknowledged booking is kept and a retry doesn't book it twice" {
  with_server(() => {
    clerk = open_for_business().with_header("idempotency-key", "mangoes")
    first = simulate(() => book(clerk, "DRW", "ADL", on_march(2), 3))
    retry = book(clerk, "DRW", "ADL", on_march(2), 3)
    expect retry.status() == 201
    if first.end is :status(201) { expect retry.text_at("id") == first.text_at("id") }

    kill()
    start([])
    expect clerk.get("/bookings").int_at("items.size") == 1
    expect clerk.get("/runs/{retry.text_at("runs.0")}").int_at("legs.size") == 5
  })
}

test "a load that's short of a trailer has one added to a run that's going its way" {
  with_server(() => {
    clerk = open_for_business()
    host = book(clerk, "DRW", "ASP", on_march(2), 1).text_at("runs.0")
    double = book(clerk, "ASP", "ADL", on_march(4), 2)
    expect double.json_at("empties_on") == "[\"{host}\"]"

    run = clerk.get("/runs/{host}")
    expect run.int_at("legs.0.train.size") == 4
    expect run.json_at("legs.0.train.1.loaded") == "true"
    expect run.json_at("legs.0.train.3.loaded") == "false"
    expect run.text_at("legs.0.train.3.booking") == double.text_at("id")
  })
}

// Canceling settles bookings in the order of their ids.
test "a later booking's id sorts after an earlier one's, even across a restart" {
  with_server(() => {
    clerk = open_for_business()
    var ids = List<Text>()
    for i in 0..8 {
      if i == 4 {
        kill()
        start([])
      }

      (from, to) = if i % 2 == 0 { ("DRW", "ASP") } else { ("ASP", "DRW") }
      ids.push(book(clerk, from, to, on_march(2 + i), 1).text_at("id"))
    }

    expect ids.is_sorted()
  })
}

test "a load departs within ten years" {
  with_server(() => {
    clerk = open_short_roads(3, "K1")
    expect refusal_in(book(clerk, "A", "B", Clock.now() + day * 3_654, 0)) == "400 bad_departure"
    expect book(clerk, "A", "B", Clock.now() + day * 3_652, 0).status() == 201
  })
}
