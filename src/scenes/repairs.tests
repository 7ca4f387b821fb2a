// Taking pieces out of service, and putting them back.
import tasks
import server/scenarios { day, kill, start, wait }
import /src/main { with_server }
import ./helpers {
  add_piece, at_hour, book, book_three_loads, expect_outcome, expect_to_strand, log_in, on_march,
  open_short_roads, refusal_in, run_of, take_out_of_service, trucks_and_trailers,
}

with scenarios

test "the fleet manager takes a truck out of service, and puts it back" {
  with_server(() => {
    (clerk, ids) = book_three_loads("K2")
    (manager, path) = (log_in("meg"), "/equipment/K1/out-of-service")
    expect take_out_of_service(clerk, "K1").status() == 403
    expect_outcome(manager.post(path, "\{}"), [], ids)
    expect_outcome(take_out_of_service(manager, "K1"), [], [])

    kill()
    start([])
    expect clerk.get("/equipment").json_at("items.0.in_service") == "false"
    expect book(clerk, "A", "B", on_march(2), 0).text_at("error") == "no_equipment"

    expect clerk.delete(path).status() == 403
    for _ in 0..2 { expect manager.delete(path).status() == 204 }
    expect run_of(clerk, book(clerk, "A", "B", on_march(2), 0).text_at("id")).text_at("truck")
      == "K1"
    expect trucks_and_trailers(clerk, ids) == ["K2 T1", "K2 T1", "K2 T1"]
  })
}

test "a trailer stays in service until the bookings that it would strand are named" {
  with_server(() => {
    (clerk, ids) = book_three_loads("", "K2 T2")
    manager = log_in("meg")
    expect_to_strand(take_out_of_service(manager, "T1"), ids[0])
    expect clerk.get("/equipment").json_at("items.2.in_service") == "true"

    expect_outcome(take_out_of_service(manager, "T1", [ids[0]]), [ids[0]], ids[1..])
    expect trucks_and_trailers(clerk, ids[1..]) == ["K2 T2", "K2 T2"]
  })
}

test "a truck that's on the road finishes its run, and can then be retired" {
  with_server(() => {
    (clerk, ids) = book_three_loads("", "K2 T2")
    manager = log_in("meg")
    wait(day)
    expect_outcome(take_out_of_service(manager, "K1"), [], ids[1..])
    expect trucks_and_trailers(clerk, ids) == ["K1 T1", "K2 T1", "K2 T1"]
    expect clerk.get("/equipment").text_at("items.0.free_from") == "2027-03-02T16:00:00.000Z"
    expect manager.delete("/equipment/K1").text_at("error") == "piece_in_use"

    wait(day)
    expect manager.delete("/equipment/K1").status() == 204
    for code in ["K1", "K9"] {
      expect take_out_of_service(manager, code).status() == 404
      expect manager.delete("/equipment/{code}/out-of-service").status() == 404
    }
  })
}

test "when a repair and a new load race for the one spare, just one gets it" {
  with_server(() => {
    (clerk, _) = book_three_loads("K2")
    manager = log_in("meg")
    statuses = simulate(only: [], () => tasks.map_index(2, i => {
      if i == 0 {
        take_out_of_service(manager, "K1").status()
      } else {
        book(clerk, "A", "B", on_march(2), 0).status()
      }
    }))

    expect statuses == [200, 409] or statuses == [409, 201]
  })
}

test "a truck that's retired while it's out of service is in service when it's entered again" {
  with_server(() => {
    (clerk, manager) = (open_short_roads(3, "K1"), log_in("meg"))
    expect take_out_of_service(manager, "K1").status() == 200
    expect refusal_in(book(clerk, "A", "B", at_hour(0), 0)) == "409 no_equipment"
    expect manager.delete("/equipment/K1").status() == 204

    entered = add_piece(manager, "K1", "truck", "B")
    expect entered.status() == 201 and entered.json_at("in_service") == "true"
    expect book(clerk, "B", "A", at_hour(0), 0).status() == 201
  })
}
