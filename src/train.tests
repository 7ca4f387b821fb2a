fn loaded(code: Str) -> Trailer { Trailer { code, cargo: :loaded } }

test "a coupling list has a dolly between each two trailers" {
  triple = Train("K1", [loaded("T1"), loaded("T2"), loaded("T3")], ["D1", "D2"], 3)
  expect triple.pieces() == ["K1", "T1", "D1", "T2", "D2", "T3"]
  expect triple.couplings().map(coupling => coupling.kind)
    == [:truck, :trailer, :dolly, :trailer, :dolly, :trailer]

  expect Train("K1", [loaded("T1")], [], 3).pieces() == ["K1", "T1"]
  expect Train("K1", [], [], 3).pieces() == ["K1"]
}

test "a trailer is uncoupled with its dolly, and the first trailer never has one" {
  triple = Train("K1", [loaded("T1"), loaded("T2"), loaded("T3")], ["D1", "D2"], 3)
  expect triple.without(["T2"]).pieces() == ["K1", "T1", "D2", "T3"]
  expect triple.without(["T1"]).pieces() == ["K1", "T2", "D2", "T3"]
}
