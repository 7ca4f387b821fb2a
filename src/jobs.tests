import ./samples { book, highway, hour, legs }

test "a truck finishes its run, a loaded trailer its journey, and a dolly its legs until it's dropped" {
  var state = highway([2, 2, 1], ["K1 T1 T2 D1"])
  book(edit state, "a", "A", "D", 1, 2)
  book(edit state, "b", "D", "C", 6, 1)
  expect legs(state, "a")[2..] == ["3 C>D K1 T1", "4 D>C K1", "5 C>D K1 T2"]
  for (code, end) in [("K1", 6), ("T1", 4), ("T2", 6), ("D1", 3)] {
    expect job_end(state.schedule, code, hour(each(1, 2, 4))) == hour(end)
    expect job_end(state.schedule, code, hour(1) - 1s) == Moment.epoch()
  }
}

test "an empty trailer's job ends where it's dropped, though it's loaded there" {
  var state = highway([2, 2], ["K1 T1 T2 D1"])
  book(edit state, "host", "A", "C", 1, 1)
  book(edit state, "double", "C", "B", 3, 2)
  expect job_end(state.schedule, each("T2", "D1"), hour(1)) == hour(3)
}
