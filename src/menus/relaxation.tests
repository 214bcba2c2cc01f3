import ./samples { any_of, once_each }

fn is_ruled_out(choices: [Choices], caps: [Cap]) -> Bool {
  matrix = Matrix(choices, caps, () => false)
  var relaxation = Relaxation(matrix, caps, () => false)
  relaxation.run(matrix, choices, caps, 5_000_000, () => false)
}

test "counting shows that 30 dishes can't fill 31 slots, which no search could finish" {
  expect is_ruled_out(any_of(30, 31), once_each(30, 31))
  expect not is_ruled_out(any_of(30, 30), once_each(30, 30))
}

test "counting weighs a budget against a demand, whatever their units" {
  unit = each(1, 1_000_000, 1 << 50)
  slots = List.filled_by(20, slot => slot)
  eight_of_beef = Cap { slots, amounts: Frozen.of([0, -1, -1]), most: -8 }
  budget = Cap { slots, amounts: Frozen.of([0, 5 * unit, 7 * unit]), most: 40 * unit }
  expect not is_ruled_out(any_of(3, 20), [eight_of_beef, budget])
  expect is_ruled_out(any_of(3, 20), [eight_of_beef, Cap { ..budget, most: 39 * unit }])
}
