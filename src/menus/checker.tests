import ./problem { Rule }

const fish = 1

// One slot a day, in which dish 1 is fish.
fn fish_apart(days_apart: Int, cycle_days: Int) -> Requirement {
  slots = List.filled_by(cycle_days, day => Slot { index: day, day })
  :spacing(Spacing { slots, group: Frozen.of([0, 1]), days_apart, cycle_days })
}

fn fish_total(at_least: Int?, at_most: Int?) -> Requirement {
  :total(Total { slots: [0, 1, 2], amounts: Frozen.of([0, 5]), at_least, at_most })
}

test "fish on the last day and on the first are consecutive" {
  pair = ClosePair {
    first: Slot { index: 4, day: 4 },
    second: Slot { index: 0, day: 0 },
    days_apart: 1,
    wraps: true,
  }

  expect find_breach(fish_apart(2, 5), [fish, 0, 0, 0, fish]) == :too_close([pair])
  expect find_breach(fish_apart(2, 5), [fish, 0, 0, fish, 0]) is none
}

test "a single serving comes round again after a whole cycle" {
  expect find_breach(fish_apart(3, 3), [0, fish, 0]) is none
  expect find_breach(fish_apart(4, 3), [0, fish, 0]) is some(:too_close([_]))
  expect find_breach(fish_apart(4, 3), [0, 0, 0]) is none
}

test "a total may equal its bounds" {
  expect find_breach(fish_total(10, 10), [fish, 0, fish]) is none
  expect find_breach(fish_total(11, none), [fish, 0, fish]) == :too_little(10, 11)
  expect find_breach(fish_total(none, 9), [fish, 0, fish]) == :too_much(10, 9)
}

test "a solution fills each slot from its choices, and keeps every rule" {
  problem = Problem {
    choices: [Frozen.of([0]), Frozen.of([0, fish]), Frozen.of([0, fish])],
    rules: [Rule { requirements: [fish_total(5, none), fish_apart(2, 3)] }],
  }

  expect is_solution(problem, [0, fish, 0])
  expect not is_solution(problem, [fish, 0, 0])
  expect not is_solution(problem, [0, fish])
  expect not is_solution(problem, [0, 0, 0])
  expect not is_solution(problem, [0, fish, fish])
}
