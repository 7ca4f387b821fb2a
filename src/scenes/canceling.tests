// Canceling bookings and runs.
import tasks
import server/scenarios { TestClient, day, wait }
import /src/main { with_server }
import ./helpers {
  assign, at_hour, book, book_three_loads, cancel, count_trips, enter_pieces, expect_outcome,
  expect_to_strand, hire, log_in, on_march, open_for_business, open_short_roads, refusal_in, run_of,
  trains_by_leg, trucks_and_trailers,
}

with scenarios

fn status_of(clerk: TestClient, id: Str) -> Text { clerk.get("/bookings/{id}").text_at("status") }

test "canceling a run names what it would strand, and goes ahead once the clerk names them all" {
  with_server(() => {
    clerk = open_for_business()
    first = book(clerk, "DRW", "ASP", on_march(2), 2)
    second = book(clerk, "ASP", "PUG", on_march(4), 2).text_at("id")
    third = book(clerk, "PUG", "ADL", on_march(6), 1).text_at("id")
    run = "/runs/{first.text_at("runs.0")}"

    for refused in [clerk.post("{run}/cancel", "\{}"), cancel(clerk, run, [second])] {
      expect refused.status() == 409 and refused.text_at("error") == "would_strand"
      expect refused.int_at("bookings.size") == 2
      expect refused.text_at("bookings.0.id") == second
        and refused.text_at("bookings.1.id") == third
    }

    ids = [first.text_at("id"), second, third]
    expect ids.all(id => status_of(clerk, id) == "booked")
    expect cancel(clerk, run, [third, second]).int_at("stranded.size") == 2
    expect ids.all(id => status_of(clerk, id) == "canceled")
    expect clerk.get(run).status() == 404
    expect cancel(clerk, "/bookings/{second}").text_at("error") == "already_canceled"
  })
}

test "naming a booking that isn't stranded doesn't cancel it" {
  with_server(() => {
    clerk = open_for_business()
    first = book(clerk, "DRW", "ASP", on_march(2), 1).text_at("id")
    second = book(clerk, "ASP", "PUG", on_march(4), 1).text_at("id")
    expect cancel(clerk, "/bookings/{second}", [first]).int_at("stranded.size") == 0
    expect status_of(clerk, first) == "booked"

    wait(day)
    expect cancel(clerk, "/bookings/{first}").text_at("error") == "already_left"
  })
}

test "a run that a load under way is counting on can't be canceled" {
  with_server(() => {
    clerk = open_for_business()
    enter_pieces(log_in("meg"), "K2", "ADL")
    relief = book(clerk, "ADL", "PUG", on_march(3), 0).text_at("id")
    triple = book(clerk, "DRW", "ADL", on_march(2), 3)
    expect triple.int_at("runs.size") == 2

    wait(day)
    refused = cancel(clerk, "/bookings/{relief}", [triple.text_at("id")])
    expect refused.text_at("error") == "would_strand_under_way"
    expect refused.text_at("bookings.0.id") == triple.text_at("id")
    expect status_of(clerk, relief) == "booked"
  })
}

test "a cancellation that races a booking of its pieces never strands it" {
  with_server(() => {
    clerk = open_for_business()
    first = book(clerk, "DRW", "ASP", on_march(2), 1).text_at("id")
    statuses = simulate(only: [], () => tasks.map_index(2, i => {
      reply = if i == 0 {
        cancel(clerk, "/bookings/{first}")
      } else {
        book(clerk, "ASP", "PUG", on_march(4), 1)
      }

      reply.status()
    }))

    expect statuses == [200, 409] or statuses == [409, 201]
  })
}

test "spares stand in after a cancellation, and the runs keep their ids, times and drivers" {
  with_server(() => {
    (clerk, ids) = book_three_loads("", "K2 T2")
    dot_id = hire(log_in("meg"), "dot", "driver").text_at("id")
    expect assign(clerk, run_of(clerk, ids[1]).text_at("id"), dot_id).status() == 200
    runs = ids[1..].map(id => run_of(clerk, id).body)

    path = each("/bookings/{ids[0]}", "/runs/{run_of(clerk, ids[0]).text_at("id")}")
    expect_outcome(clerk.post("{path}/cancel", "\{}"), [], ids[1..])
    expect ids[1..].map(id => run_of(clerk, id).body)
      == runs.map(run => run.replace(`"K1"`, `"K2"`).replace(`"T1"`, `"T2"`))
    expect ["K1", "T1", "K2", "T2"].map(code => count_trips(clerk, code)) == [0, 0, 2, 2]

    fleet = clerk.get("/equipment")
    expect List.filled_by(4, i => fleet.text_at("items.{i}.depot")) == ["A", "B", "A", "B"]
    expect fleet.text_at("items.1.free_from") == "2027-03-04T16:00:00.000Z"
  })
}

test "a refused cancellation gives nobody a stand-in" {
  with_server(() => {
    (clerk, ids) = book_three_loads("", "K2", "K3 T3")
    expect_to_strand(cancel(clerk, "/bookings/{ids[0]}"), ids[1])
    expect trucks_and_trailers(clerk, ids) == ["K1 T1", "K1 T1", "K1 T1"]

    expect_outcome(cancel(clerk, "/bookings/{ids[0]}", [ids[1]]), [ids[1]], [ids[2]])
    expect trucks_and_trailers(clerk, [ids[2]]) == ["K3 T3"] and count_trips(clerk, "K2") == 0
  })
}

// L and M each pull one of X's trailers on to C, as the empties for Y and W.
test "an empty that isn't needed is left off, even at the cost of a still later booking" {
  with_server(() => {
    (clerk, manager) = (open_short_roads(3, "K1 T1 T2 T3 D1 D2", "K2 K3"), log_in("meg"))
    l = book(clerk, "B", "C", at_hour(2), 0).text_at("id")
    m = book(clerk, "B", "C", at_hour(2), 0).text_at("id")
    x = book(clerk, "A", "B", at_hour(0), 3).text_at("id")
    y = book(clerk, "C", "B", at_hour(5), 1).text_at("id")
    z = book(clerk, "B", "A", at_hour(5), 1).text_at("id")
    w = book(clerk, "C", "B", at_hour(5), 1).text_at("id")
    enter_pieces(manager, "K4 T4", "B")
    enter_pieces(manager, "T5", "C")

    expect_to_strand(cancel(clerk, "/bookings/{x}"), w)
    expect_outcome(cancel(clerk, "/bookings/{x}", [w]), [w], [y, z])
    expect [l, m, y, z].flat_map(id => trains_by_leg(clerk, run_of(clerk, id).text_at("id")))
      == ["K2", "K3", "K2 T5", "K4 T4"]
  })
}

test "canceling a booking's second run removes both, and frees the first one's driver" {
  with_server(() => {
    clerk = open_short_roads(1, "K1 K2 K3 T1 T2")
    dot_id = hire(log_in("meg"), "dot", "driver").text_at("id")
    double = book(clerk, "A", "B", at_hour(0), 2)
    expect double.int_at("runs.size") == 2
    (first, second) = (double.text_at("runs.0"), double.text_at("runs.1"))
    other = book(clerk, "A", "B", at_hour(0), 0).text_at("runs.0")
    expect assign(clerk, first, dot_id).status() == 200
    expect refusal_in(assign(clerk, other, dot_id)) == "409 driver_busy"

    reply = cancel(clerk, "/runs/{second}")
    expect_outcome(reply, [], [])
    expect reply.text_at("canceled") == double.text_at("id")
    for run_id in [first, second] { expect clerk.get("/runs/{run_id}").status() == 404 }
    expect log_in("dot").get("/my/runs").int_at("items.size") == 0
    expect assign(clerk, other, dot_id).status() == 200
  })
}

test "a cancellation that's repeated gets the same answer only if it has the same key" {
  with_server(() => {
    clerk = open_short_roads(3, "K1 T1")
    path = "/bookings/{book(clerk, "A", "B", at_hour(0), 1).text_at("id")}"
    back = book(clerk, "B", "A", at_hour(2), 1).text_at("id")
    with_key = clerk.with_header("idempotency-key", "no mangoes")
    first = cancel(with_key, path, [back])
    expect_outcome(first, [back], [])

    retry = cancel(with_key, path, [back])
    expect retry.status() == 200 and retry.body == first.body
    expect refusal_in(cancel(clerk, path, [back])) == "409 already_canceled"
  })
}
