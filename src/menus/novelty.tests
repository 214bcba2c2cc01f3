import ./samples { any_of, every_menu, fits, random_caps, random_former }

fn floor_under(former: Former, caps: [Cap], step: Int) -> Int {
  choices = any_of(3, former.size)
  var floor = Floor(former, choices)
  for cap in caps { floor.raise(former, choices, cap, step) }
  floor.least
}

fn oven(slots: [Int], most: Int) -> Cap { Cap { slots, amounts: Frozen.of([0, 1, 5]), most } }

test "a gap, or a dish that's no longer on offer, takes a new serving" {
  expect floor_under([[0], [], [7], [7, 1]], [], 1) == 2
}

test "caps on different slots each take their own changes, and caps on the same ones share them" {
  former: Former = [[1], [1], [1], [1]]
  expect floor_under(former, [oven([0, 1], 1), oven([2, 3], 0)], 1) == 3
  expect floor_under(former, [oven([0, 1], 1), oven([1, 2], 1)], 1) == 1
}

test "a small step shows that one large saving isn't enough" {
  former: Former = [[2], [1], [1], [1]]
  expect floor_under(former, [oven([0, 1, 2, 3], 1)], 5) == 2
  expect floor_under(former, [oven([0, 1, 2, 3], 1)], 1) == 3
}

test "no menu that's under the caps is below the floor, whatever the step" {
  (seed, step) = (u64(each(0..100)), each(1, 2, 5))
  (choices, caps) = random_caps(seed)
  former = random_former(seed)
  var floor = Floor(former, choices)
  for cap in caps { floor.raise(former, choices, cap, step) }
  for menu in every_menu(choices).filter(each => fits(choices, caps, each)) {
    spare = [0, 1, 2, 3, 4].count(slot => floor.is_spare[slot] and not former[slot].has(menu[slot]))
    expect count_new(former, menu) >= floor.least + spare
  }
}
