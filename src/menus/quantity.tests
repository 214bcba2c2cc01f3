import ./pantry { Amount }

test "sums and products lose no digits" {
  third = Quantity.from_amount(Amount(0.333333))
  expect "{third.times(third).times(third).times(third)}" == "0.012345629629703703654321"
  expect "{Quantity.from_amount(Amount(0.1)).plus(Quantity.from_amount(Amount(0.2)))}" == "0.3"
  expect "{Quantity.from_amount(Amount(2.5)).times(Quantity.whole(40))}" == "100"
}

test "a quantity is counted in small units only if they fit" {
  expect Quantity.from_amount(Amount(1.25)).to_units(3) == 1250
  expect Quantity.whole(10).to_units(18) is none
  expect Quantity.whole(0).to_units(40) == 0
}
