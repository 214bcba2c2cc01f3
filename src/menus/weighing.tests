import ./samples { any_of, once_each }

// Each of five dishes may be served once in these slots, and its cap has this weight.
fn rules_out(weights: [Weight], slots: Size) -> Bool {
  caps = once_each(5, slots)
  var weighted = List<WeightedCap>()
  for dish, weight in weights { weighted.push(:whole(caps[dish], weight)) }
  rules_out_every_menu(any_of(5, slots), weighted, () => false)
}

test "adding up each dish's cap shows that five dishes can't fill six slots" {
  expect rules_out([1, 1, 1, 1, 1], 6)
  expect not rules_out([1, 1, 1, 1, 1], 5)
}

test "weights that miss the argument prove nothing" {
  expect not rules_out([1, 1, 1, 1, 0], 6)
  expect not rules_out([0, 0, 0, 0, 0], 6)
}
