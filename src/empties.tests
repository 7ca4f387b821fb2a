import ./planner { Shortage }
import ./samples { book, highway, hour, legs }

test "empty trailers and their dollies ride behind a load" {
  var state = highway([3], ["K1 T1 T2 T3 D1 D2", "K2"])
  book(edit state, "host", "A", "B", 1, 1)
  book(edit state, "triple", "B", "A", 2, 3)
  expect legs(state, "host") == ["1 A>B K1 T1 D1 T2 D2 T3"]
  expect legs(state, "triple") == ["2 B>A K1 T1 D1 T2 D2 T3"]
}

test "nothing is fetched for a depot that has enough" {
  var state = highway([3], ["K1 T1 T2 D1", "T3 D2"])
  book(edit state, "host", "A", "B", 1, 1)
  book(edit state, "double", "B", "A", 2, 2)
  expect legs(state, "host") == ["1 A>B K1 T1"]
}

test "a dolly is fetched under an empty trailer" {
  var state = highway([2], ["K1 T1 T2 D1", "T3"])
  book(edit state, "host", "A", "B", 1, 1)
  book(edit state, "double", "B", "A", 2, 2)
  expect legs(state, "host") == ["1 A>B K1 T1 D1 T2"]
  expect legs(state, "double") == ["2 B>A K1 T1 D1 T3"]
}

test "an empty trailer changes runs on its way" {
  var state = highway([2, 2], ["K1 T1 T2 D1", "K2 T3"])
  book(edit state, "second", "B", "C", 2, 1)
  book(edit state, "first", "A", "B", 1, 1)
  book(edit state, "double", "C", "B", 3, 2)
  expect legs(state, "first") == ["1 A>B K1 T1 D1 T2"]
  expect legs(state, "second") == ["2 B>C K2 T3 D1 T2"]
}

test "an empty trailer doesn't change to a run that leaves before it comes" {
  var state = highway([2, 2], ["K1 T1 T2 D1", "K2 T3"])
  book(edit state, "second", "B", "C", 2, 1)
  book(edit state, "first", "A", "B", 2, 1)
  expect book(edit state, "double", "C", "B", 9, 2) fails Shortage { kind: :trailer, .. }
}

test "a truck that runs light takes the first empty trailer without a dolly" {
  var state = highway([2], ["K1 T1 T2 D1"])
  book(edit state, "light", "A", "B", 1, 0)
  book(edit state, "double", "B", "A", 2, 2)
  expect legs(state, "light") == ["1 A>B K1 T1 D1 T2"]
}

test "no trailer is added to a train that's full, has left or comes too late" {
  var full = highway([1], ["K1 T1 T2 D1", "K2"])
  book(edit full, "host", "A", "B", 2, 1)
  expect book(edit full, "double", "B", "A", 5, 2) fails Shortage { .. }

  var state = highway([2], ["K1 T1 T2 D1", "K2"])
  book(edit state, "host", "A", "B", 2, 1)
  expect book(edit state, "double", "B", "A", 5, 2, now: hour(2)) fails Shortage { .. }
  expect book(edit state, "single", "B", "A", 2, 1) fails Shortage { .. }
  book(edit state, "double", "B", "A", 3, 2, now: hour(2) - 1s)
}

test "no trailer is added without a dolly to couple it" {
  var state = highway([2], ["K1 T1 T2", "D1"])
  book(edit state, "host", "A", "B", 1, 1)
  expect book(edit state, "double", "B", "A", 2, 2) fails Shortage { kind: :trailer, .. }
}

test "a dolly is fetched behind a truck that runs light, between two empty trailers" {
  var state = highway([2], ["K1 T1 T2 D1", "T3 T4"])
  book(edit state, "light", "A", "B", 1, 0)
  book(edit state, "double", "B", "A", 2, 2)
  expect legs(state, "light") == ["1 A>B K1 T1 D1 T2"]
}

test "an empty trailer leaves its dolly when it changes to a truck that runs light" {
  var state = highway([2, 2], ["K1 T1 T2 D1", "K2"])
  book(edit state, "light", "B", "C", 2, 0)
  book(edit state, "loaded", "A", "B", 1, 1)
  book(edit state, "back", "B", "A", 2, 1)
  book(edit state, "single", "C", "B", 3, 1)
  expect legs(state, "loaded") == ["1 A>B K1 T1 D1 T2"]
  expect legs(state, "light") == ["2 B>C K2 T2"]
}

test "an empty trailer picks up a dolly when it changes to a run with a load" {
  var state = highway([2, 2], ["K1 T1", "K2 T2 D1"])
  book(edit state, "loaded", "B", "C", 2, 1)
  book(edit state, "light", "A", "B", 1, 0)
  book(edit state, "double", "C", "B", 3, 2)
  expect legs(state, "light") == ["1 A>B K1 T1"]
  expect legs(state, "loaded") == ["2 B>C K2 T2 D1 T1"]
}

// T1 could go to A and come back with D1, but there would be no second trailer to take D1 on to C.
test "a trailer that goes for a dolly isn't also counted as staying behind" {
  var state = highway([2, 2], ["T2 D1", "K1 K2 T1", "T3 T4"])
  book(edit state, "1", "B", "A", 1, 0)
  book(edit state, "2", "A", "B", 2, 1)
  book(edit state, "3", "B", "A", 3, 1)
  book(edit state, "4", "B", "C", 3, 0)
  expect book(edit state, "5", "C", "B", 4, 2) fails Shortage { kind: :dolly, .. }
}
