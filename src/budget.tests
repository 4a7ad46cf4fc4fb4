test "seeds are passed over while the budget is spent, until their shares have paid it back" {
  var budget = Budget()
  budget.charge_failure(Work { samples: 1_500_000, points: 150 }, is_on_bark: each(true, false))
  expect not budget.admit_seed()
  expect not budget.admit_seed()
  expect budget.admit_seed()
}

test "a small guess that fails is free on the bark, but not in a cut" {
  (samples, is_on_bark, is_free) = each((2000, true, true), (2001, true, false), (8, false, false))
  var budget = Budget()
  budget.charge_failure(Work { samples }, is_on_bark)
  expect (budget == Budget()) == is_free
}
