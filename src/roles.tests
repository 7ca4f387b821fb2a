fn member(id: Text, role: Role) -> members.Member {
  members.Member { id, name: id, role: role.rank }
}

test "fleet managers from before their order was recorded come first, whatever the clock said" {
  staff = [
    member("abe", :manager),
    member("meg", :manager),
    member("col", :clerk),
    member("max", :manager),
  ]
  expect managers_in_order(staff, ["abe"]) == ["meg", "max", "abe"]
}

test "each fleet manager came before just the later ones" {
  managers: List<Text> = ["meg", "max", "abe"]
  (i, j) = (each(0..3), each(0..3))
  expect came_before(managers, managers[i], managers[j]) == (i < j)
}
