import ./problem { Rule, Total }
import ./samples { any_of }

fn varied(problem: Problem, menu: [Int]) -> List<Int> {
  if not is_solution(problem, menu) { panic("a test starts from a valid menu") }
  vary(
    problem,
    Cycle { days: List.filled_by(menu.size, day => day), length: menu.size },
    menu,
    () => false,
  )
}

test "no dish is repeated while another goes unserved" {
  expect varied(Problem { choices: any_of(6, 6), rules: [] }, [0; 6]).sorted() == [0, 1, 2, 3, 4, 5]
}

test "repeats are spread out, across the wraparound too" {
  menu = varied(Problem { choices: any_of(4, 6), rules: [] }, [0, 1, 2, 3, 1, 0])
  for day in 0..6 { expect menu[day] != menu[(day + 1) % 6] }
}

test "variety gives way to a rule" {
  total = Total { slots: [0, 1, 2, 3], amounts: Frozen.of([1, 0, 0, 0]), at_least: 3 }
  problem = Problem { choices: any_of(4, 4), rules: [Rule { requirements: [:total(total)] }] }
  expect varied(problem, [0; 4]).count(dish => dish == 0) == 3
}
