// Compares the library with a model of how many dishes a cycle takes, if no dish may come again
// soon and its days don't all serve as many. These cycles are far too large to try every menu.
import random
import ./menus { Clash, Day, Description, Dish, Meal, Plan, SpacingRule }
import ./stopper { Stopper }

data Cycle { mains: List<Int>, days_apart: Int }  // It has a number of mains for each day.

// From `start`, so many days have between `least` and `most` of the busy dishes' servings.
data Bound { start: Int, days: Int, least: Int, most: Int }

// If there's a menu, there's one in which some busy dishes come just once more than the others, and
// each kind takes its servings in turn (Orlin, Bonuccelli and Bovet, 1981). So it's enough to find
// a running count of the busy ones' servings that leaves neither kind too many in any run of days.
fn are_enough(cycle: Cycle, dishes: Int) -> Bool {
  (length, servings) = (cycle.mains.size, cycle.mains.sum())
  busy = servings % dishes
  bounds = List.filled_by(length, start => start).flat_map(start => {
    in_run = List.filled_by(cycle.days_apart, day => cycle.mains[(start + day) % length]).sum()
    [
      Bound { start, days: 1, least: 0, most: cycle.mains[start] },
      Bound { start, days: cycle.days_apart, least: in_run - (dishes - busy), most: busy },
    ]
  })

  var counts = List.filled(length, 0)
  for _ in 0..=length {
    before = copy counts
    for bound in bounds {
      end = (bound.start + bound.days) % length
      lap = (bound.start + bound.days) / length * busy * (servings / dishes + 1)
      counts[end] = min(counts[end], counts[bound.start] + bound.most - lap)
      counts[bound.start] = min(counts[bound.start], counts[end] + lap - bound.least)
    }

    if counts == before { return true }
  }

  false
}

fn dishes_needed(cycle: Cycle) -> Int {
  var dishes = 1
  while not are_enough(cycle, dishes) { dishes += 1 }
  dishes
}

fn weekdays(weeks: Int, mains: Int, days_apart: Int) -> Cycle {
  Cycle { mains: List.filled_by(7 * weeks, day => if day % 7 < 5 { mains } else { 0 }), days_apart }
}

expect dishes_needed(weekdays(3, 2, 10)) == 18 and dishes_needed(weekdays(4, 3, 9)) == 24

// There are plenty of sides under the same rule, which mustn't be taken for mains.
fn plan_of(cycle: Cycle, dishes: Int) -> Plan {
  var meals = List<Meal>()
  for day, mains in cycle.mains {
    courses = List<Text>.filled(mains, "main") + ["side"]
    if mains > 0 {
      meals.push(Meal { name: "lunch", courses, days: [Day(day + 1)] })
    }
  }

  mains = List.filled_by(dishes, n => ("main {n}", Dish { courses: ["main"] }))
  sides = List.filled_by(2 * cycle.days_apart, n => ("side {n}", Dish { courses: ["side"] }))
  Plan(Description {
    days: cycle.mains.size,
    meals,
    dishes: Map.of_pairs(sides + mains),
    spacings: [SpacingRule { name: "No repeats", each_dish: true, days_apart: cycle.days_apart }],
  })
}

// Work is limited by the questions about stopping, of which a second has many more than this.
fn expect_clash_one_dish_short(cycle: Cycle) {
  dishes = dishes_needed(cycle) - 1
  if dishes == 0 { return }
  plan = plan_of(cycle, dishes)
  fills_a_lunch = cycle.mains.all(mains => mains <= dishes)
  rules: List<Text> = [if fills_a_lunch { "No repeats" } else { "No dish twice in one meal" }]
  clash = Clash { rules, needed: rules, is_minimal: true }
  var stopper = Stopper(:after(200_000))
  expect plan.solve_until(() => stopper.should_stop()) == :impossible(clash)

  stopper = Stopper(:after(200_000))
  expect plan.revise_until([], [], () => stopper.should_stop()) == :impossible(clash)
}

test "weekday lunches that are one dish short get their clash, whatever their spacing" {
  set_time_limit(120s)
  weeks = each(2..6)
  expect_clash_one_dish_short(weekdays(weeks, each(1, 2), each(2..7 * weeks / 2 + 1)))
}

test "so does a cycle with any days closed, and any number of mains on the others" {
  set_time_limit(120s)
  var rng = random.new(u64(each(0..100)))
  var mains = List.filled_by(rng.between(10, 30), _ => max(rng.between(-1, 3), 0))
  mains[0] += 1
  expect_clash_one_dish_short(Cycle { mains, days_apart: rng.between(2, mains.size / 2) })
}
