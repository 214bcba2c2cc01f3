import ./checker

fn is_under_caps(caps: [Cap], menu: [Int]) -> Bool {
  caps.all(cap => cap.slots.sum(slot => cap.amounts.value[menu[slot]]) <= cap.most)
}

// The claims only say that the caps aren't too tight. This shows that they aren't too loose.
test "the caps of a spacing allow exactly the menus that keep it" {
  days: List<Int> = each([0, 1, 2, 3, 4, 5, 6], [0, 0, 2, 3, 3, 5, 6], [1, 1, 1, 4, 4, 5, 5])
  slots = List.filled_by(days.size, index => Slot { index, day: days[index] })
  spacing = Spacing { slots, group: Frozen.of([0, 1]), days_apart: each(1..9), cycle_days: 7 }
  caps = requirement_caps(:spacing(spacing), () => false)
  for bits in 0..128 {
    menu = List.filled_by(days.size, slot => (bits >> slot) & 1)
    expect is_under_caps(caps, menu) == (checker.find_breach(:spacing(spacing), menu) is none)
  }
}

test "the caps of a total allow exactly the sums between its bounds" {
  total = Total { slots: [0, 1], amounts: Frozen.of([0, 1, 2]), at_least: 2, at_most: 3 }
  menu = [each(0..3), each(0..3)]
  expect is_under_caps(total_caps(total), menu) == (2 <= menu.sum() <= 3)
}

// Looking at every slot for every run would take 10^10 steps here.
test "a long cycle's runs are found without searching the whole cycle for each" {
  slots = List.filled_by(100_000, day => Slot { index: day, day })
  spacing = Spacing { slots, group: Frozen.of([0, 1]), days_apart: 3, cycle_days: slots.size }
  caps = requirement_caps(:spacing(spacing), () => false)
  expect caps.size == 1 + slots.size
  expect caps[1].slots == [0, 1, 2] and caps[slots.size].slots == [0, 1, 99_999]
}
