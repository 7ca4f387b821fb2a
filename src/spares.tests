import ./samples { hour, kind_of }

test "the last to arrive in time is chosen, and then the code that sorts first" {
  var spares = Spares()
  for (code, since) in [("T1", 1), ("K1", 5), ("T2", 5), ("T10", 5), ("T2", 5), ("T3", 6)] {
    spares.add(Spare { kind: kind_of(code), stay: Stay { code, depot: "A", since: hour(since) } })
  }

  expect spares.best("B", :trailer, hour(5)) is none
  for _ in 0..2 {
    var chosen = List<Text>()
    while spares.best("A", :trailer, hour(5)) is some(spare) {
      chosen.push(spare.stay.code)
      spares.set_aside(spare)
    }

    expect chosen == ["T10", "T2", "T1"]
    spares.restock()
  }
}
