// Food has 100 to give and cash has 30. Cash is owed 80 and housing 90.
fn collected(sharing: [Sharing], limit: Amount = 1000, pocket: Amount = 0) -> List<Text> {
  var funds = Funds(), debts = Debts()
  funds[:program("food")] = 100
  funds[:program("cash")] = 30
  funds[:direct] = pocket
  debts["cash"] = 80
  debts["housing"] = 90
  routes = permitted_routes(["cash", "food", "housing"], sharing)
  collect(routes, edit funds, edit debts, limit).map(transfer => {
    from = if transfer.from is :program(name) { name } else { "direct" }
    "{from} {transfer.to} {transfer.amount}"
  })
}

fn food_to(to: Str) -> Sharing { Sharing { from: "food", to } }

test "without sharing, a program repays only itself" { expect collected([]) == ["cash cash 30.00"] }

test "sharing is one way" {
  expect collected([Sharing { from: "cash", to: "food" }]) == ["cash cash 30.00"]
}

test "sharing isn't passed along" {
  expect collected([food_to("cash"), Sharing { from: "cash", to: "housing" }])
    == ["cash cash 30.00", "food cash 50.00"]
}

test "shared money goes to the debts in the order listed" {
  expect collected([food_to("cash"), food_to("housing")])
    == ["cash cash 30.00", "food cash 50.00", "food housing 50.00"]
  expect collected([food_to("housing"), food_to("cash")])
    == ["cash cash 30.00", "food housing 90.00", "food cash 10.00"]
}

test "the household's pocket comes last" {
  expect collected([food_to("cash")], pocket: 20)
    == ["cash cash 30.00", "food cash 50.00", "direct housing 20.00"]
}

test "the limit covers all the routes together" {
  expect collected([food_to("cash")], limit: 30.01) == ["cash cash 30.00", "food cash 0.01"]
  expect collected([food_to("cash")], limit: 0).is_empty()
}

test "sharing names real programs" {
  expect collected([food_to("fuel")]) fails :unknown_program("fuel")
  expect collected([Sharing { from: "fuel", to: "cash" }]) fails :unknown_program("fuel")
}
