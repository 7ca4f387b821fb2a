import ./samples { book, highway, hour, legs }

fn spare(code: Str, since: Int = 0) -> Spare { Spare { since: hour(since), code } }

test "a stand-in makes the missing piece's trips until another takes over" {
  var state = highway([2], ["K1 T1 T2 D1"])
  book(edit state, "out", "A", "B", 1, 2)
  book(edit state, "back", "B", "A", 2, 2)
  book(edit state, "again", "A", "B", 3, 2)

  var stand_ins = StandIns()
  stand_ins.add("K1", hour(3), spare("K1"))
  for (missing, code) in [("K1", "K2"), ("T2", "T3"), ("D1", "D2")] {
    stand_ins.add(missing, hour(2), spare(code))
  }

  expect stand_ins.apply(edit state.schedule, hour(0)) == ["back", "again"]
  expect legs(state, "out") == ["1 A>B K1 T1 D1 T2"]
  expect legs(state, "back") == ["2 B>A K2 T1 D2 T3"]
  expect legs(state, "again") == ["3 A>B K1 T1 D2 T3"]
  expect state.schedule.run("back-1").truck == "K2" and state.schedule.run("again-1").truck == "K1"
  expect state.schedule.booking("again").trailers == ["T1", "T3"]
}

test "a stand-in that has made one piece's trips can take over another's" {
  var stand_ins = StandIns()
  stand_ins.add("K2", hour(2), spare("K1", 2))
  stand_ins.add("K1", hour(1), spare("K3"))
  expect stand_ins.piece_in(spare("K2", 2)) == "K2"
  expect stand_ins.piece_in(spare("K2", 3)) == "K3"
}
