// Entering, listing and retiring pieces.
import server/scenarios { day, wait }
import /src/main { with_server }
import ./helpers { add_piece, book, enter_highway, log_in, on_march, open_for_business }

with scenarios

test "the fleet manager enters each piece once, at a known depot" {
  with_server(() => {
    manager = log_in("meg")
    enter_highway(manager)
    expect add_piece(manager, "K1", "truck", "DRW").status() == 201
    expect add_piece(manager, "K1", "dolly", "ASP").status() == 409
    expect add_piece(manager, "k1", "truck", "DRW").status() == 400
    expect add_piece(manager, "K2", "bus", "DRW").status() == 400
    expect add_piece(manager, "K2", "truck", "MEL").status() == 404

    fleet = manager.get("/equipment")
    expect fleet.int_at("items.size") == 1 and fleet.text_at("items.0.depot") == "DRW"
  })
}

test "the equipment list says where each piece will be left" {
  with_server(() => {
    clerk = open_for_business()
    expect book(clerk, "DRW", "ADL", on_march(2), 3).status() == 201
    expect clerk.get("/equipment").json_at("items.1")
      == `{"code":"D2","kind":"dolly","depot":"PUG","free_from":"2027-03-03T14:00:00.000Z","in_service":true}`

    trips = clerk.get("/equipment/D2/trips")
    expect trips.int_at("items.size") == 2 and trips.text_at("items.0.to") == "PUG"
    expect clerk.get("/equipment/D9/trips").status() == 404
  })
}

test "a piece is retired once its trips are over, and is then never booked" {
  with_server(() => {
    (clerk, manager) = (open_for_business(), log_in("meg"))
    expect book(clerk, "DRW", "ASP", on_march(2), 1).status() == 201
    expect manager.delete("/equipment/T1").text_at("error") == "piece_in_use"

    wait(day * 2)
    expect manager.delete("/equipment/T1").status() == 204
    expect book(clerk, "ASP", "DRW", on_march(5), 1).text_at("kind") == "trailer"
    expect not clerk.get("/equipment").contains("T1")
    expect add_piece(manager, "T1", "trailer", "ASP").status() == 409

    // T2 has never moved.
    expect manager.delete("/equipment/T2").status() == 204
    expect add_piece(manager, "T2", "trailer", "ASP").status() == 201
  })
}
