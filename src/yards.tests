import ./samples { hour, kind_of }

fn yards_with(pieces: [(Str, Int)]) -> Yards {
  var yards = Yards {}
  for (code, since) in pieces {
    yards.park("A", Parked { code, kind: kind_of(code), since: hour(since) })
  }

  yards
}

test "the last piece to arrive in time is picked first, and each only once" {
  var yards = yards_with([("T1", 1), ("K1", 5), ("T2", 5), ("T3", 6)])
  expect yards.pick("B", :trailer, hour(5)) is none
  expect yards.pick("A", :trailer, hour(5))?.code == "T2"
  expect yards.pick("A", :trailer, hour(5))?.code == "T1"
  expect yards.pick("A", :trailer, hour(5)) is none
  expect yards.first_free("A", :trailer) == hour(6)
  expect yards.has("A", :trailer, hour(6)) and not yards.has("A", :trailer, hour(5))
}

test "a booking keeps its own pieces, in order" {
  var yards = yards_with([("D1", 3)])
  for code in ["D3", "D2"] {
    yards.park("A", Parked { code, kind: :dolly, since: hour(2), is_in_use: true })
  }

  for code in ["D3", "D2", "D1"] { expect yards.pick("A", :dolly, hour(3))?.code == code }
}
