import ./samples { any_of, once_each }

test "adding up each dish's cap shows that five dishes can't fill six slots" {
  expect rules_out_every_menu([1, 1, 1, 1, 1], any_of(5, 6), once_each(5, 6), () => false)
  expect not rules_out_every_menu([1, 1, 1, 1, 1], any_of(5, 5), once_each(5, 5), () => false)
}

test "weights that miss the argument prove nothing" {
  expect not rules_out_every_menu([1, 1, 1, 1, 0], any_of(5, 6), once_each(5, 6), () => false)
  expect not rules_out_every_menu([0, 0, 0, 0, 0], any_of(5, 6), once_each(5, 6), () => false)
}
