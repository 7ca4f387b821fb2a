import ./samples { hour, kind_of, three_loads }

fn Draft.lacking(edit self) -> List<Text> {
  losers = @shortfalls().map(shortfall => shortfall.loser.stint)
  losers
    .map(stint => "{@booking_of(@unit_of(stint)).saved_id} {kind_of(stint.piece.code).name}")
    .sorted()
}

test "a draft says who lacks a spare, as bookings are taken off and put back" {
  state = three_loads("", "K2")
  var draft = Draft(state.schedule, :booking("X"), hour(0))
  expect draft.lacking() == ["Y trailer"]

  start = draft.checkpoint()
  draft.take_off(:booking(draft.booking_id("Y")))
  expect draft.lacking() == ["Z trailer", "Z truck"]
  draft.take_off(:booking(draft.booking_id("Z")))
  expect draft.lacking().is_empty() and draft.shortened_legs().size == 3

  draft.undo_to(start)
  expect draft.lacking() == ["Y trailer"] and draft.shortened_legs().size == 1
}

test "a piece that's taken out of service is only missed once it has finished its job" {
  state = three_loads("")
  for (now, lacking) in [(0, "X truck"), (1, "Y truck")] {
    var draft = Draft(state.schedule, :piece("K1"), hour(now))
    expect draft.lacking() == [lacking]
  }
}
