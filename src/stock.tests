import ./samples { hour }

fn vacancy(at: Int, turn: Int, is_for_empty: Bool = false) -> Vacancy {
  Vacancy { at: hour(at), turn, is_for_empty, stint: StintId(0) }
}

fn stock_of(spare_from: [Int], vacancies: [Vacancy]) -> Stock {
  var stock = Stock()
  for i, since in spare_from { stock.add_spare(Spare { since: hour(since), code: "T{i}" }) }
  for it in vacancies { stock.add_vacancy(it) }
  stock
}

test "a spare has to be there in time, and fills just one vacancy" {
  expect stock_of([5], [vacancy(5, 0)]).shortfall(9) is none
  expect stock_of([6], [vacancy(5, 0)]).shortfall(9)?.at == hour(5)
  expect stock_of([1], [vacancy(7, 0), vacancy(5, 1)]).shortfall(9)?.at == hour(7)
  expect stock_of([1], [vacancy(7, 0), vacancy(5, 1)]).shortfall(0) is none
}

test "the last booking that competes for a spare loses, and its empty before its own train" {
  expect stock_of([1, 8], [vacancy(7, 0), vacancy(5, 1), vacancy(8, 2)]).shortfall(9)?.loser
    == vacancy(5, 1)
  expect stock_of([1], [vacancy(5, 1, true), vacancy(7, 1)]).shortfall(9)?.loser
    == vacancy(5, 1, true)
}

test "the last to arrive in time is chosen, and then the code that sorts first" {
  var stock = Stock()
  for (code, since) in [("T1", 1), ("T5", 0), ("T2", 5), ("T10", 5), ("T3", 6), ("T4", 0)] {
    stock.add_spare(Spare { since: hour(since), code })
  }

  var chosen = List<Text>()
  while stock.pick(hour(5), StandIns()) is some(spare) { chosen.push(spare.code) }
  expect chosen == ["T10", "T2", "T1", "T4", "T5"]
}

test "a tie goes by a stand-in's own code" {
  var stock = Stock(), stand_ins = StandIns()
  for code in ["T1", "T2"] { stock.add_spare(Spare { since: hour(2), code }) }
  stand_ins.add("T1", hour(1), Spare { since: hour(0), code: "T3" })
  expect stock.pick(hour(2), stand_ins)?.code == "T2"
}
