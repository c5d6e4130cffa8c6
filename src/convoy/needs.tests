import ./samples { pallet, request_for, water }

fn need(stock: Amount, daily_use: Amount) -> Need {
  Need { town: "Arden", essential: "water", population: 1, stock, daily_use }
}

test "a town's daily use is each person's times its population" {
  expect list(request_for([], [])).map(each_need => (each_need.town, each_need.days_left()))
    == [("Arden", 1), ("Brill", 3)]
}

test "days are rounded down" {
  expect need(2, 3).days_left() == 0.66
  expect need(0.999999, 1).days_left() == 0.99
  expect need(0, 5).days_left() == 0
}

test "what isn't used never runs out" {
  expect need(0, 0).days_left() is none and need(5, 0).days_left() is none
}

test "days are compared without rounding, even for the largest figures" {
  expect need(0.333333, 1).runs_out_before(need(1, 3))
  expect not need(1, 3).runs_out_before(need(2, 6)) and not need(2, 6).runs_out_before(need(1, 3))

  most: Amount = 9_223_372_036_854
  expect need(most - 0.000001, most).runs_out_before(need(most, most))
}

test "only pallets for this town and this essential add to its stock" {
  pallets = [water("A"), water("B", "Brill"), pallet("C", "tents"), water("D")]
  expect need(0, 1).amount_in(pallets) == 200
}
