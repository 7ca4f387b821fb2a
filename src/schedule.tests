// The proofs take `Schedule.finds_trips` for granted, so this tests it.
import ./samples { hour }
import ./train { Train }

// One code begins another, and with so few hours, trips often tie.
table Truck | code: Str {
  first     | "K1"
  second    | "K10"
  third     | "K2"
}

type Hour = Int where -1 <= it <= 4

test "a piece's trips are found as a scan of every leg finds them" (trips: List<(Truck, Hour)>) {
  var schedule = Schedule {}
  for i, (truck, departs) in trips {
    schedule.legs.put(("run", i), Leg {
      booking: "b{i}",
      from: "A",
      to: "B",
      departs: hour(departs),
      arrives: hour(9),
      train: Train(truck.code, [], [], 1),
    })
  }

  for truck in Truck.all {
    own = schedule.legs.all().values().filter(leg => leg.train.truck == truck.code)
    in_order = own.sorted_by(leg => leg.departs)
    expect schedule.has_trips(truck.code) == not own.is_empty()
    for n in -2..=5 {
      earlier = in_order.count(leg => leg.departs < hour(n))
      expect schedule.last_trip_before(truck.code, hour(n)) == in_order[..earlier].last()
      expect schedule.next_trips(truck.code, hour(n)) == in_order[earlier..].first_items(2)
    }
  }
}

test "a leg is a trip for each piece of its train" {
  var state = samples.highway([3], ["K1 T1 T2 T3 T4 D1 D2 D3"])
  samples.book(edit state, "a", "A", "B", 1, 3)
  for code in "K1 T1 T2 T3 T4 D1 D2 D3".words() {
    is_pulled = code != "T4" and code != "D3"
    expect state.schedule.has_trips(code) == is_pulled
    expect (state.schedule.last_trip_before(code, hour(2)) is not none) == is_pulled
    expect state.schedule.next_trips(code, hour(1)).size == if is_pulled { 1 } else { 0 }
  }
}
