// Times every stretch between two questions about stopping, since a time limit can run out in any
// of them. Each is compared with the whole solve or revision, so the machine's speed doesn't
// matter as long as it's steady.
import unix { Process }
import /src/menus/menus { Day, Description, Dish, Meal, Plan, Serving, SpacingRule }

data Shape {
  days: Int,
  open_days: Int = 7,
  meals: Size = 1,
  dishes: Size,
  days_apart: Int,
  is_possible: Bool,
}

// A long cycle, many dishes and a wide spacing, each with a menu and without one. The last is a
// dish short only because its weekends are closed.
const shapes = [
  Shape { days: 1000, meals: 5, dishes: 8, days_apart: 3, is_possible: true },
  Shape { days: 1000, meals: 5, dishes: 8, days_apart: 9, is_possible: false },
  Shape { days: 28, dishes: 300, days_apart: 10, is_possible: true },
  Shape { days: 301, dishes: 300, days_apart: 200, is_possible: false },
  Shape { days: 150, dishes: 70, days_apart: 50, is_possible: true },
  Shape { days: 200, dishes: 40, days_apart: 90, is_possible: false },
  Shape { days: 364, open_days: 5, dishes: 103, days_apart: 121, is_possible: false },
]

fn plan_of(shape: Shape) -> Plan {
  dishes = List.filled_by(shape.dishes, number => ("dish {number}", Dish { courses: ["main"] }))
  meals = List.filled_by(shape.meals, number => "meal {number}")
  days =
    List.filled_by(shape.days, day => Day(day + 1)).filter(day => (day - 1) % 7 < shape.open_days)
  Plan(Description {
    days: shape.days,
    meals: meals.map(name => Meal { name, courses: ["main"], days }),
    dishes: Map.of_pairs(dishes),
    spacings: meals.map(meal => SpacingRule {
      name: "No repeats at {meal}",
      meals: [meal],
      each_dish: true,
      days_apart: shape.days_apart,
    }),
  })
}

// This is processor time, which leaves out waits for a core. A busy host can still add to it, as
// timing.py explains, and unlike that rig this script takes nothing off.
fn nanoseconds_so_far() -> Int { Process.read_clock(:thread) }

type Stopwatch { start: Int, last: Int, longest: Int = 0 }

fn Stopwatch.new() -> Stopwatch {
  now = nanoseconds_so_far()
  Stopwatch { start: now, last: now }
}

// Ends a stretch, and never says to stop.
fn Stopwatch.lap(edit self) -> Bool {
  now = nanoseconds_so_far()
  (@last, @longest) = (now, max(@longest, now - @last))
  false
}

fn Stopwatch.was_prompt(edit self, label: Str) -> Bool {
  _ = @lap()
  percent = 100 * @longest / (@last - @start)
  Console.print("{label}: the longest stretch was {percent}% of {(@last - @start) / 1_000_000} ms")
  percent < 15
}

fn is_prompt(shape: Shape) -> Bool {
  plan = plan_of(shape)
  var stopwatch = Stopwatch()
  outcome = plan.solve_until(() => stopwatch.lap())
  if not stopwatch.was_prompt("solving {shape}") { return false }
  if (outcome is :solved(_)) != shape.is_possible { return false }

  // The first half of the menu is kept, and every tenth day of the rest has to be filled again.
  menu: List<Serving> = if outcome is :solved(solved) { solved } else { [] }
  kept = menu.map(serving => serving.day).filter(day => day <= shape.days / 2)
  in_use = menu.filter(serving => serving.day <= shape.days / 2 or serving.day % 10 != 0)
  stopwatch = Stopwatch()
  revised = plan.revise_until(in_use, kept, () => stopwatch.lap())
  stopwatch.was_prompt("revising {shape}") and (revised is :revised(_)) == shape.is_possible
}

fn main() -> u8 {
  if shapes.map(is_prompt).has(false) { 1 } else { 0 }
}
