test "a budget passes over what it can't afford, unless that's vital" {
  usual = Style { crew_size: 1, growth: :outward }
  patient = Style { ..usual, patience: 12 }
  var budget = Budget.new(10_000)
  expect not budget.spend_on(patient)
  expect budget.spend_on(usual)
  expect budget.spend_on(patient, is_vital: true)
  expect not budget.spend_on(usual)
}

test "the largest town can afford one week in the usual style" {
  usual = Style { crew_size: 1, growth: :outward }
  var budget = Budget.new(1_000_000)
  expect budget.spend_on(usual)
  expect not budget.spend_on(usual)
}
