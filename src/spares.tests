import ./samples { hour, kind_of }

test "the last to arrive in time is chosen, and then the code that sorts first" {
  var spares = Spares()
  for (code, since) in [("T1", 1), ("K1", 5), ("T2", 5), ("T10", 5), ("T2", 5), ("T3", 6)] {
    spares.add(Spare { kind: kind_of(code), stay: Stay { code, depot: "A", since: hour(since) } })
  }

  expect spares.best("B", :trailer, hour(5), StandIns()) is none
  var chosen = List<Text>()
  while spares.best("A", :trailer, hour(5), StandIns()) is some(spare) {
    chosen.push(spare.stay.code)
    spares.remove(spare)
  }

  expect chosen == ["T10", "T2", "T1"]
}

test "a tie goes by a stand-in's own code" {
  var spares = Spares(), stand_ins = StandIns()
  for code in ["T1", "T2"] {
    spares.add(Spare { kind: :trailer, stay: Stay { code, depot: "B", since: hour(2) } })
  }

  stand_ins.add("T1", hour(1), Stay { code: "T3", depot: "A", since: hour(0) })
  expect spares.best("B", :trailer, hour(2), stand_ins)?.stay.code == "T2"
}
