fn rounded(amounts: [Int], most: Int) -> List<(List<Int>, Int)> {
  caps = rounded_caps(Cap { slots: [0, 1, 2], amounts: Frozen.of(copy amounts), most })
  caps.map(cap => (cap.amounts.value, cap.most))
}

test "a maximum and a minimum both round to whole dishes" {
  expect rounded([0, 5, 20, 24], 35) == [([0, 0, 1, 1], 1)]
  expect rounded([0, 4, 4], 43) == [([0, 1, 1], 10)]
  expect rounded([0, -3, -4], -9) == [([0, -1, -1], -3)]
  expect rounded([0, 1, 1], 5) == [] and rounded([0, 0], 5) == []
}
