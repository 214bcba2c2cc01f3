// Times every stretch between two of a solve's questions about stopping, since a time limit can run
// out in any of them. Each is compared with the whole solve, so the machine's speed doesn't matter.
import unix { Process }
import /src/menus/menus { Description, Dish, Meal, Plan, SpacingRule }

data Shape { days: Int, meals: Size = 1, dishes: Size, days_apart: Int, is_possible: Bool }

// A long cycle, many dishes and a wide spacing, each with a menu and without one.
const shapes = [
  Shape { days: 1000, meals: 5, dishes: 8, days_apart: 3, is_possible: true },
  Shape { days: 1000, meals: 5, dishes: 8, days_apart: 9, is_possible: false },
  Shape { days: 28, dishes: 300, days_apart: 10, is_possible: true },
  Shape { days: 301, dishes: 300, days_apart: 200, is_possible: false },
  Shape { days: 150, dishes: 70, days_apart: 50, is_possible: true },
  Shape { days: 200, dishes: 40, days_apart: 90, is_possible: false },
]

fn plan_of(shape: Shape) -> Plan {
  dishes = List.filled_by(shape.dishes, number => ("dish {number}", Dish { courses: ["main"] }))
  meals = List.filled_by(shape.meals, number => "meal {number}")
  Plan(Description {
    days: shape.days,
    meals: meals.map(name => Meal { name, courses: ["main"] }),
    dishes: Map.of_pairs(dishes),
    spacings: meals.map(meal => SpacingRule {
      name: "No repeats at {meal}",
      meals: [meal],
      each_dish: true,
      days_apart: shape.days_apart,
    }),
  })
}

// This is processor time, which a busy machine doesn't add to.
fn nanoseconds_so_far() -> Int { Process.read_clock(:thread) }

fn is_prompt(shape: Shape) -> Bool {
  plan = plan_of(shape)
  start = nanoseconds_so_far()
  var last = start, longest = 0
  outcome = plan.solve_until(() => {
    now = nanoseconds_so_far()
    (last, longest) = (now, max(longest, now - last))
    false
  })

  end = nanoseconds_so_far()
  percent = 100 * max(longest, end - last) / (end - start)
  Console.print("{shape}: the longest stretch was {percent}% of {(end - start) / 1_000_000} ms")
  percent < 15 and (outcome is :solved(_)) == shape.is_possible
}

fn main() -> u8 {
  if shapes.map(is_prompt).has(false) { 1 } else { 0 }
}
