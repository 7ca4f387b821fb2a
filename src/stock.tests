import ./samples { hour }

fn need(at: Int, turn: Int, is_for_empty: Bool = false) -> Need {
  Need { at: hour(at), turn, is_for_empty, stint: StintId(0) }
}

fn stock_of(spare_from: [Int], needs: [Need]) -> Stock {
  var stock = Stock {}
  for i, since in spare_from {
    stock.toggle_spare(Freed { since: hour(since), piece: PieceId(i) })
  }

  for it in needs { stock.toggle_need(it) }
  stock
}

test "a spare has to be there in time, and serves just one need" {
  expect stock_of([5], [need(5, 0)]).shortfall(9) is none
  expect stock_of([6], [need(5, 0)]).shortfall(9)?.at == hour(5)
  expect stock_of([1], [need(7, 0), need(5, 1)]).shortfall(9)?.at == hour(7)
  expect stock_of([1], [need(7, 0), need(5, 1)]).shortfall(0) is none
}

test "the last booking that competes for a spare loses, and its empty before its own train" {
  expect stock_of([1, 8], [need(7, 0), need(5, 1), need(8, 2)]).shortfall(9)?.loser == need(5, 1)
  expect stock_of([1], [need(5, 1, true), need(7, 1)]).shortfall(9)?.loser == need(5, 1, true)
}
