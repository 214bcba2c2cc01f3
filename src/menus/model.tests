// Compares the whole library with a slow model, on small random descriptions and all their menus.
// The model works on names, as the spec does, and calls none of the library's code.
import random { Rng }
import ./menus {
  Amount, Description, Dish, Food, LimitRule, Meal, Measure, Names, Per, Pin, Plan, Selection,
  Serving, SpacingRule,
}

fn ingredient(description: Description, name: Str) -> Food {
  description.ingredients.get(name) else panic("it's declared")
}

fn is_known_free(description: Description, food: Food, allergen: Str) -> Bool {
  if food.allergens is none and food.made_of.is_empty() { return false }
  not (food.allergens else []).has(allergen)
    and food.made_of.all(
      (part, _) => is_known_free(description, ingredient(description, part), allergen)
    )
}

// The random amounts are all halves, so floats are exact here.
fn number(amount: Amount) -> F64 { F64(amount.units) / 1e6 }

fn amount_in(description: Description, recipe: Map<Text, Amount>, wanted: Str) -> F64 {
  var total = 0.0
  for part, amount in recipe {
    share = if part == wanted {
      1.0
    } else {
      amount_in(description, ingredient(description, part).made_of, wanted)
    }

    total += number(amount) * share
  }

  total
}

fn allows(names: Names?, name: Str) -> Bool { names?.has(name) else true }

fn is_selected(description: Description, selection: Selection, name: Str) -> Bool {
  dish = description.dishes.get(name) else panic("it's declared")
  food = Food { allergens: dish.allergens, made_of: dish.ingredients }
  allows(selection.named, name)
    and (selection.tagged?.any(tag => dish.tags.has(tag)) else true)
    and (selection.containing?.any(part => amount_in(description, dish.ingredients, part) > 0.0)
      else true)
    and (selection.free_of?.all(allergen => is_known_free(description, food, allergen)) else true)
    and (selection.may_contain?.any(allergen => not is_known_free(description, food, allergen))
      else true)
}

fn keeps_limit(description: Description, limit: LimitRule, menu: [Serving]) -> Bool {
  var totals = Map<(Int, Text), F64>()
  for serving in menu {
    if not (allows(limit.meals, serving.meal) and allows(limit.courses, serving.course)) {
      continue
    }

    if limit.days is some(days) and not days.has(serving.day) { continue }
    period: (Int, Text) = match limit.per {
      :meal => (serving.day, serving.meal)
      :day => (serving.day, "")
      :week => (serving.day.ceil_div(description.days_per_week), "")
      :cycle => (0, "")
    }

    dish = description.dishes.get(serving.dish) else panic("it's declared")
    amount = match limit.of {
      :servings => 1.0
      :equipment(name) => number(dish.equipment.get(name) else Amount(0))
      :ingredient(name) => amount_in(description, dish.ingredients, name)
    }

    totals.get_or_insert(period, 0.0) += if is_selected(description, limit.dishes, serving.dish) {
      amount
    } else {
      0.0
    }
  }

  totals.all((_, total) => {
    (limit.at_least.map(least => number(least) <= total) else true)
      and (limit.at_most.map(most => total <= number(most)) else true)
  })
}

// Serves the cycle three times over, and compares every two servings.
fn keeps_spacing(description: Description, spacing: SpacingRule, menu: [Serving]) -> Bool {
  group = menu.filter(serving => {
    allows(spacing.meals, serving.meal)
      and allows(spacing.courses, serving.course)
      and is_selected(description, spacing.dishes, serving.dish)
  })

  var served = List<(Int, Text)>()
  for cycle in 0..3 {
    for serving in group {
      day = cycle * description.days + serving.day
      for (other_day, other) in served {
        is_similar = other == serving.dish or not spacing.each_dish
        if is_similar and (day - other_day).abs() < spacing.days_apart { return false }
      }

      served.push((day, serving.dish))
    }
  }

  true
}

fn broken_rules(description: Description, menu: [Serving]) -> Set<Text> {
  var broken = Set<Text>()
  if Set.of(menu.map(serving => (serving.day, serving.meal, serving.dish))).size < menu.size {
    broken.add("No dish twice in one meal")
  }

  for limit in description.limits {
    if not keeps_limit(description, limit, menu) { broken.add(limit.name) }
  }

  for spacing in description.spacings {
    if not keeps_spacing(description, spacing, menu) { broken.add(spacing.name) }
  }

  for pin in description.pins {
    is_served = menu.any(serving => {
      serving.day == pin.day
        and serving.dish == pin.dish
        and serving.meal == (pin.meal else serving.meal)
    })

    if not is_served {
      broken.add("{pin.dish} is pinned to day {pin.day} {pin.meal else ""}".trim())
    }
  }

  broken
}

fn every_menu(description: Description) -> List<List<Serving>> {
  var all: List<List<Serving>> = [[]]
  for day in 1..=description.days {
    for meal in description.meals.filter(each => each.days?.has(day) else true) {
      for course in meal.courses {
        dishes = description.dishes.filter(
          (_, dish) => dish.courses.has(course) and allows(dish.meals, meal.name)
        )
        servings = dishes.keys().map(dish => Serving { day, meal: meal.name, course, dish })
        all = all.flat_map(start => servings.map(serving => start + [serving]))
      }
    }
  }

  all
}

fn halves(edit rng: Rng, low: Int, high: Int) -> Amount {
  Amount.units(rng.between(low, high) * 500_000)
}

fn sometimes(edit rng: Rng, names: [Text]) -> Names? {
  if rng.chance(0.2) { rng.sample(names, Size(rng.between(1, min(names.size, 2)))) } else { none }
}

fn random_food(edit rng: Rng, parts: [Text]) -> Food {
  var food = Food {}
  if rng.chance(0.8) {
    food.allergens = rng.sample(["nut", "egg"], Size(Int(rng.chance(0.2))))
  }

  for part in parts {
    if rng.chance(0.4) { food.made_of[part] = halves(edit rng, 1, 3) }
  }

  food
}

fn random_selection(edit rng: Rng) -> Selection {
  Selection {
    named: sometimes(edit rng, ["A", "B", "C", "D"]),
    tagged: sometimes(edit rng, ["fish"]),
    containing: sometimes(edit rng, ["beef", "ragu"]),
    free_of: sometimes(edit rng, ["nut", "egg"]),
    may_contain: sometimes(edit rng, ["nut", "egg"]),
  }
}

fn random_limit(edit rng: Rng, name: Str) -> LimitRule {
  measures: List<Measure> = [:servings, :equipment("oven"), :ingredient("beef")]
  at_least: Amount? = if rng.chance(0.3) { halves(edit rng, 1, 2) } else { none }
  LimitRule {
    name,
    of: measures[rng.below(3)],
    dishes: random_selection(edit rng),
    per: Per.all[rng.below(4)],
    at_least,
    at_most: if at_least is none or rng.chance(0.5) { halves(edit rng, 2, 8) } else { none },
    days: if rng.chance(0.2) { [2, 3] } else { none },
    meals: sometimes(edit rng, ["lunch", "supper"]),
    courses: sometimes(edit rng, ["main"]),
  }
}

// Four days with six slots between them, so that every menu can be tried.
fn random_description(seed: u64) -> Description {
  var rng = random.new(seed), ingredients = Map<Text, Food>(), dishes = Map<Text, Dish>()
  for name in ["beef", "ragu", "sauce"] {
    ingredients[name] = random_food(edit rng, ingredients.keys())
  }

  for (name, course) in [("A", "main"), ("B", "main"), ("C", "main"), ("D", "side")] {
    food = random_food(edit rng, ingredients.keys())
    dishes[name] = Dish {
      courses: if name == "B" { ["main", "side"] } else { [course] },
      meals: if name == "C" { sometimes(edit rng, ["lunch"]) } else { none },
      tags: if rng.chance(0.4) { ["fish"] } else { [] },
      ingredients: food.made_of,
      allergens: food.allergens,
      equipment: Map.of_pairs([("oven", halves(edit rng, 0, 4))]),
    }
  }

  Description {
    days: 4,
    days_per_week: 2,
    meals: [
      Meal { name: "lunch", courses: ["main"], days: [1, rng.between(2, 3), 4] },
      Meal {
        name: "supper",
        courses: ["main", if rng.chance(0.5) { "side" } else { "main" }],
        days: [2],
      },
      Meal { name: "snack", courses: ["side"], days: [3] },
    ],
    allergens: ["nut", "egg"],
    tags: ["fish"],
    equipment: ["oven"],
    ingredients,
    dishes,
    limits: [random_limit(edit rng, "first limit"), random_limit(edit rng, "second limit")],
    spacings: [
      SpacingRule {
        name: "spacing",
        dishes: random_selection(edit rng),
        days_apart: rng.between(1, 5),
        each_dish: rng.chance(0.5),
        meals: sometimes(edit rng, ["lunch", "supper"]),
        courses: sometimes(edit rng, ["main"]),
      },
    ],
    pins: [
      Pin { dish: "A", day: rng.between(1, 4) },
      Pin { dish: "C", day: 2, meal: "supper" },
    ].filter(_ => rng.chance(0.4)),
  }
}

test "checking and solving agree with the model" {
  set_time_limit(120s)
  var solved_count = 0, impossible_count = 0
  for seed in 0..150 {
    description = random_description(u64(seed))
    plan = Plan(description)
    var outcomes = List<Set<Text>>()
    for menu in every_menu(description) {
      broken = broken_rules(description, menu)
      match plan.check(menu) {
        :valid => expect broken.is_empty()
        :broken(violations) => expect Set.of(violations.map(violation => violation.rule)) == broken
        :misfilled(faults) => panic("every menu fills its meals: {faults}")
      }

      outcomes.push(broken)
    }

    match plan.solve_until(() => false) {
      :solved(menu) => {
        expect every_menu(description).has(menu) and broken_rules(description, menu).is_empty()
        solved_count += 1
      }
      :impossible(clash) => {
        expect clash.is_minimal and outcomes.all(broken => broken.has_any(Set.of(clash.rules)))
        for left_out in clash.rules {
          expect outcomes.any(
            broken => clash.rules.all(rule => rule == left_out or not broken.has(rule))
          )
        }

        impossible_count += 1
      }
      :out_of_time => panic("there's no time limit")
    }
  }

  // Both answers have to be common, or the comparison would show little.
  expect solved_count >= 30 and impossible_count >= 30
}

test "the allergen report calls a dish clear exactly when the model does" (seed: u64) {
  description = random_description(seed)
  for report in Plan(description).allergen_reports() {
    for allergen in description.allergens {
      is_clear = report.unlabeled.is_empty() and not report.contains.has(allergen)
      expect is_clear == is_selected(description, Selection { free_of: [allergen] }, report.dish)
    }
  }
}
