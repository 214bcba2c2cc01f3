import ./problem { Rule, Slot, Spacing, Total }
import ./samples { any_of, every_menu, problem_of, random_caps }
import ./stopper { Stopper }

// A week with one slot a day, and the dishes beans, beef and fish.
const fish: List<Int> = [0, 0, 1]
const beef: List<Int> = [0, 1, 0]
const week: List<Int> = [0, 1, 2, 3, 4, 5, 6]

fn at_least(count: Int, amounts: [Int], days: [Int]) -> Rule {
  Rule {
    requirements: [
      :total(Total { slots: days, amounts: Frozen.of(copy amounts), at_least: count }),
    ],
  }
}

fn apart(amounts: [Int], days_apart: Int) -> Rule {
  slots = week.map(day => Slot { index: day, day })
  Rule {
    requirements: [
      :spacing(Spacing { slots, group: Frozen.of(copy amounts), days_apart, cycle_days: 7 }),
    ],
  }
}

fn week_with(rules: [Rule]) -> Problem { Problem { choices: any_of(3, 7), rules } }

fn minimal_clash(rules: [Int]) -> Outcome {
  :impossible(Clash { rules, needed: rules, is_minimal: true })
}

test "pins on the last day and the first clash with spacing, and other rules aren't blamed" {
  problem = week_with([
    at_least(1, fish, [0]),
    at_least(2, beef, week),
    apart(fish, 2),
    apart(beef, 3),
    at_least(1, fish, [6]),
  ])

  expect solve(problem, 1, () => false) == minimal_clash([0, 2, 4])
}

test "a week has room for fish twice at three days apart, but not three times" {
  expect solve(week_with([apart(fish, 3), at_least(2, fish, week)]), 1, () => false) is :solved(_)
  expect solve(week_with([apart(fish, 3), at_least(3, fish, week)]), 1, () => false)
    == minimal_clash([0, 1])
}

fn can_keep(problem: Problem, rules: [Int]) -> Bool {
  smaller = Problem { choices: problem.choices, rules: rules.map(index => problem.rules[index]) }
  every_menu(problem.choices).any(menu => is_solution(smaller, menu))
}

// Returns true if it was told to stop, which it is from the question after `patience` on.
fn answers_truly(problem: Problem, patience: Int) -> Bool {
  var stopper = Stopper(:after(patience))
  outcome = solve(problem, 1, () => stopper.should_stop())

  was_stopped = stopper.has_said_stop
  match outcome {
    :solved(menu) => expect is_solution(problem, menu)
    :out_of_time => expect was_stopped
    :impossible(clash) => {
      expect not can_keep(problem, clash.rules)
      expect clash.is_minimal or was_stopped
      expect clash.is_minimal == (clash.needed == clash.rules)
      expect clash.needed.all(
        left_out => can_keep(problem, clash.rules.filter(rule => rule != left_out))
      )
    }
  }

  // Once it's told, it only asks again on its way out.
  expect stopper.asked <= patience + 5
  was_stopped
}

test "wherever time runs out, the solver says so or gives a true answer" {
  (choices, caps) = random_caps(u64(each(0..40)))
  problem = problem_of(choices, caps)
  var patience = 0
  while answers_truly(problem, patience) { patience += 1 + patience / 8 }
}

test "a clash that comes from serving whole dishes is proved without a long search" {
  month = List.filled_by(28, day => day)
  total = Total { slots: month, amounts: Frozen.of([0, 0, 4, 4]), at_least: 41, at_most: 43 }
  problem = Problem { choices: any_of(4, 28), rules: [Rule { requirements: [:total(total)] }] }
  expect solve(problem, 1, () => false) == minimal_clash([0])
}

// Fish would have to come exactly every 3 days and beef every 4, so they'd meet. Counting can't
// show that, and a search that tried each recipe in turn would never finish.
test "a clash between two kinds of dish doesn't depend on how many recipes each has" {
  days = List.filled_by(12, day => day)
  slots = days.map(day => Slot { index: day, day })
  var rules = List<Rule>()
  for (kind, days_apart) in [(0, 3), (1, 4)] {
    group = List.filled_by(30, dish => Int(dish % 3 == kind))
    spacing = Spacing { slots, group: Frozen.of(group), days_apart, cycle_days: 12 }
    rules.push(Rule { requirements: [:spacing(spacing)] })
    rules.push(at_least(12 / days_apart, group, days))
  }

  expect solve(Problem { choices: any_of(30, 12), rules }, 1, () => false)
    == minimal_clash([0, 1, 2, 3])
}
