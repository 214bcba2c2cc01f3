import random
import ./stopper { Stopper }

const sample_json = `
  {
    "days": 4,
    "meals": [{"name": "lunch", "courses": ["main"]}],
    "allergens": ["peanut"],
    "tags": ["fish"],
    "ingredients": {
      "beans": {"allergens": []},
      "beef": {"allergens": []},
      "fish": {"allergens": []},
      "leftovers": {},
      "ragu": {"made_of": {"beef": 0.4}}
    },
    "dishes": {
      "Cod": {"courses": ["main"], "tags": ["fish"], "ingredients": {"fish": 1}},
      "Tuna": {"courses": ["main"], "tags": ["fish"], "ingredients": {"fish": 1}},
      "Lasagna": {"courses": ["main"], "ingredients": {"ragu": 3}},
      "Beans": {"courses": ["main"], "ingredients": {"beans": 1}},
      "Special": {"courses": ["main"], "ingredients": {"leftovers": 1}}
    },
    "limits": [
      {"name": "Nut-free", "dishes": {"free_of": ["peanut"]}, "per": "day", "at_least": 1},
      {"name": "Beef", "of": {"ingredient": "beef"}, "per": "cycle", "at_most": 2}
    ],
    "spacings": [{"name": "Fish apart", "dishes": {"tagged": ["fish"]}, "days_apart": 2}],
    "pins": [{"dish": "Cod", "day": 1}]
  }
  `

fn sample() -> Plan { Plan.from_json(sample_json) }

fn lunches(dishes: [Text]) -> List<Serving> {
  List.filled_by(dishes.size, day => Serving {
    day: day + 1,
    meal: "lunch",
    course: "main",
    dish: dishes[day],
  })
}

fn broken(rule: Str, detail: Str) -> Verdict { :broken([Violation { rule, detail }]) }

test "a menu that keeps every rule is valid, in any order" {
  menu = lunches(["Cod", "Lasagna", "Tuna", "Beans"])
  expect sample().check(menu) == :valid
  expect sample().check(menu.reversed()) == :valid
}

test "each broken rule is named, with where and by how much" {
  expect sample().check(lunches(["Cod", "Beans", "Beans", "Tuna"]))
    == broken("Fish apart", "Tuna on day 4 and Cod on day 1 of the next cycle are 1 day apart")
  expect sample().check(lunches(["Cod", "Lasagna", "Lasagna", "Beans"]))
    == broken("Beef", "the cycle has 2.4, but may have at most 2")
  expect sample().check(lunches(["Cod", "Beans", "Special", "Beans"]))
    == broken("Nut-free", "day 3 has 0, but needs at least 1")
  expect sample().check(lunches(["Tuna", "Beans", "Beans", "Beans"]))
    == broken("Cod is pinned to day 1", "day 1 has 0, but needs at least 1")
}

test "a broken spacing lists each pair of servings that are too close" {
  expect sample().check(lunches(["Cod", "Tuna", "Cod", "Beans"])) == broken(
    "Fish apart",
    "Cod on day 1 and Tuna on day 2 are 1 day apart; Tuna on day 2 and Cod on day 3 are 1 day apart",
  )
}

test "a menu has to fill every slot exactly" {
  var menu = lunches(["Cod", "Eel", "Beans", "Beans", "Beans"])
  menu[3].day = 3
  expect sample().check(menu) == :misfilled([
    `day 2 lunch main: there's no dish called "Eel"`,
    `day 3 lunch main: "Beans" is one dish too many`,
    `day 5 lunch main: there's no such course to serve "Beans" in`,
    "day 4 lunch main: a dish is missing",
  ])
}

test "a misspelled field or a repeated rule is refused" {
  expect Plan.from_json(sample_json.replace("at_most", "atmost")) fails Mistake { .. }
  expect Plan.from_json(sample_json.replace("Fish apart", "Beef")) fails Mistake {
    message: `the rule "Beef" is there twice`,
  }
}

test "a description that's built in code can't have a dish with no name" {
  expect Plan(Description {
    days: 1,
    meals: [Meal { name: "lunch", courses: ["main", "main"] }],
    dishes: Map.of(["", "Pie"], name => (name, Dish { courses: ["main"] })),
  }) fails Mistake { message: "a dish's name is empty" }
}

// Every way to put a null in place of this value, or of one that's anywhere inside it.
fn with_a_null(tree: json.Tree) -> List<json.Tree> {
  var trees: List<json.Tree> = [:null]
  match tree {
    :list(items) => for at, item in items {
      for changed in with_a_null(item) {
        trees.push(:list(items[..at] + [changed] + items[at + 1..]))
      }
    }
    :object(fields) => for at, name in fields.names {
      for changed in with_a_null(fields.values[at]) {
        var object = copy tree
        _ = object.put(name, changed)
        trees.push(object)
      }
    }
    else => {}
  }

  trees
}

// The parts are generated from their types, so a field that's added later is tried too.
test "a null is refused in place of any value of a description" (
  rest: Description,
  meal: Meal,
  food: Food,
  dish: Dish,
  limit: LimitRule,
  spacing: SpacingRule,
  pin: Pin,
) {
  set_time_limit(120s)
  description = Description {
    ..rest,
    meals: [meal],
    ingredients: Map.of_pairs([("stock", food)]),
    dishes: Map.of_pairs([("Pie", dish)]),
    limits: [limit],
    spacings: [spacing],
    pins: [pin],
  }

  for tree in with_a_null(json.parse(json.encode(description)).tree()) {
    expect Plan.from_json(tree.json()) fails Mistake { message } and message.contains("is null")
  }
}

test "a damaged description is read or refused, with no panic" (position: u16, new_byte: u8?) {
  var text = copy sample_json.bytes
  at = Int(position) % text.size
  if new_byte is some(byte) { text[at] = byte } else { _ = text.remove(at) }
  plan = Plan.from_json(text) catch _ { return }
  _ = plan.check(lunches(["Cod", "Lasagna", "Tuna", "Special"]))
}

test "a solved menu passes the check" {
  :solved(menu) = sample().solve(1s, u64(each(0..5))) else panic("there's a menu")
  expect menu[0] == Serving { day: 1, meal: "lunch", course: "main", dish: "Cod" }
  expect sample().check(menu) == :valid
}

test "a solved menu repeats no dish that it doesn't have to" {
  free = Description { ..json.decode<Description>(sample_json), limits: [], spacings: [] }
  :solved(menu) = Plan(free).solve(1s, u64(each(0..5))) else panic("there's a menu")
  expect Set.of(menu.map(serving => serving.dish)).size == menu.size
}

test "a clash is reported by its rules' names" {
  plan = Plan.from_json(sample_json.replace(`"day": 1}`, `"day": 1}, {"dish": "Tuna", "day": 4}`))
  rules: List<Text> = ["Fish apart", "Cod is pinned to day 1", "Tuna is pinned to day 4"]
  expect plan.solve(1s) == :impossible(Clash { rules, needed: rules, is_minimal: true })
  expect plan.solve(0s) == :out_of_time
}

// The claims say nothing of a call that panics, as one would if a sum overflowed.
test "the largest numbers that are accepted don't overflow a solve or a check" {
  (amount, fits) = each(("288230376151.711743", true), ("288230376151.711745", false))
  bound = each("at_least", "at_most")
  total = each("0.000001", "576460752303.423487", "1152921504606.846976")
  text = sample_json
    .replace(`{"ragu": 3}`, `{"beef": ` + amount + "}")
    .replace(`"at_most": 2`, "\"{bound}\": {total}")
    .replace(`"days_apart": 2`, "\"days_apart\": {each(2, Int.max_value())}")
  if not fits {
    expect Plan.from_json(text) fails Mistake { .. }
    return
  }

  plan = Plan.from_json(text)
  expect plan.check(lunches(["Lasagna", "Lasagna", "Lasagna", "Lasagna"])) is :broken(_)

  // The pinned cod needs a spacing that fits in the cycle, and leaves three days for lasagna.
  is_possible =
    text.contains(`"days_apart": 2}`) and (bound == "at_most" or total != "1152921504606.846976")
  expect (plan.solve_until(() => false) is :solved(_)) == is_possible
}

// Each pie has 300.02361155972175 of salt, so a day's total has 17 digits.
test "a daily limit on what's deep in a sauce is accepted, however long the cycle is" {
  plan = Plan.from_json(`
    {
      "days": 42,
      "meals": [{"name": "lunch", "courses": ["main"]}],
      "ingredients": {
        "salt": {},
        "stock": {"made_of": {"salt": 0.016667}},
        "gravy": {"made_of": {"stock": 0.333333}}
      },
      "dishes": {"Pie": {"courses": ["main"], "ingredients": {"gravy": 4.25, "salt": 300}}},
      "limits": [{"name": "Salt", "of": {"ingredient": "salt"}, "per": "day", "at_most": 400}]
    }
    `)

  expect plan.solve(1s) is :solved(_)
}

test "a limit is too large only if one of its own periods could have more than 18 digits" {
  days = each(2, 6, 40)
  (per, roasts) = each((Per.meal, 1), (Per.day, 2), (Per.week, 4), (Per.cycle, 2 * days))
  (largest, fits) = each((10.pow(18) - 1, true), (2 * 10.pow(18), false))
  hours = (largest / roasts - 1) | 1  // It's odd, so it needs all six decimal places.
  description = Description {
    days,
    days_per_week: 2,
    meals: ["lunch", "supper"].map(name => Meal { name, courses: ["main", "side"] }),
    equipment: ["oven"],
    dishes: Map.of_pairs([
      (
        "Roast",
        Dish { courses: ["main"], equipment: Map.of_pairs([("oven", Amount.units(hours))]) },
      ),
      ("Salad", Dish { courses: ["side"] }),
    ]),
    limits: [
      LimitRule {
        name: "Oven",
        of: :equipment("oven"),
        per,
        at_least: Amount.units(min(hours * roasts, 10.pow(18))),
      },
    ],
  }

  if fits {
    expect Plan(description).solve(1s) is :solved(_)
  } else {
    expect Plan(description) fails Mistake { .. }
  }
}

test "a mistake in the JSON says which dish or ingredient it's in, and on which line" {
  (right, wrong, path, line) = each(
    (`"ragu": 3`, `"ragu": -3`, "dishes.Lasagna.ingredients.ragu", 16),
    (`"beef": 0.4`, `"beef": 0.3333333`, "ingredients.ragu.made_of.beef", 11),
    (`"Special": {"courses": ["main"], `, `"Special": {`, "dishes.Special.courses", 18),
    (`"Tuna"`, `"Cod"`, "dishes.Cod", 15),
    (`"made_of"`, `"made_from"`, "ingredients.ragu", 11),
  )

  expect Plan.from_json(sample_json.replace(right, wrong)) fails Mistake { message }
    and message.contains(path)
    and message.count("line {line}") == 1
}

// Twenty-eight odd numbers can't add up to an odd one, which the solver would take years to find.
test "a solve stays canceled, though the caller says so only once" {
  plan = Plan.from_json(`
    {
      "days": 28,
      "meals": [{"name": "lunch", "courses": ["main"]}],
      "equipment": ["oven"],
      "dishes": {
        "Pie": {"courses": ["main"], "equipment": {"oven": 1}},
        "Roast": {"courses": ["main"], "equipment": {"oven": 3}}
      },
      "limits": [
        {"name": "Oven", "of": {"equipment": "oven"}, "per": "cycle", "at_least": 57, "at_most": 57}
      ]
    }
    `)

  var stopper = Stopper(:only_at(1000))
  outcome = plan.solve_until(() => stopper.should_stop() or stopper.asked >= 100_000)

  expect outcome == :out_of_time and stopper.asked < 100_000
}

test "a menu that passes the check comes back as it was, even with no time" {
  menu = lunches(["Cod", "Beans", "Beans", "Beans"])
  expect sample().revise(menu.reversed(), [], 0s)
    == :revised(Revision { menu, changes: [], new_servings: 0, is_fewest: true })
}

test "a revision gives its changes as data, or says that time ran out" {
  in_use = lunches(["Tuna", "Beans", "Beans", "Beans"])
  expect sample().revise(in_use, [], 0s) == :out_of_time
  expect sample().revise(in_use, [], 1s) == :revised(Revision {
    menu: lunches(["Cod", "Beans", "Beans", "Beans"]),
    changes: [Change { day: 1, meal: "lunch", course: "main", going: ["Tuna"], coming: ["Cod"] }],
    new_servings: 1,
    is_fewest: true,
  })
}

test "a gap is filled where it is, and the dishes around it stay in their positions" {
  plan = Plan(Description {
    days: 1,
    meals: [Meal { name: "lunch", courses: ["main", "main", "main"] }],
    dishes: Map.of(["Chili", "Cod", "Pie"], name => (name, Dish { courses: ["main"] })),
  })

  first = each("", "Eel")
  in_use =
    [first, "Pie", "Chili"].map(dish => Serving { day: 1, meal: "lunch", course: "main", dish })
  :revised(revision) = plan.revise(in_use, [], 1s, u64(each(0..5))) else panic("there's a menu")
  expect revision.menu.map(serving => serving.dish) == ["Cod", "Pie", "Chili"]
}

test "kept days are named in a clash once each, after the pins and in day order" {
  in_use = lunches(["Tuna", "Lasagna", "Lasagna", "Beans"])
  (kept, rules): (List<Day>, List<Text>) = each(
    ([3, 2, 3], ["Beef", "Day 2 is kept", "Day 3 is kept"]),
    ([4, 1], ["Cod is pinned to day 1", "Day 1 is kept"]),
  )

  expect sample().revise(in_use, kept, 1s)
    == :impossible(Clash { rules, needed: rules, is_minimal: true })
}

test "a day can't be kept if it's outside the cycle, is misfilled, or has a rule's name" {
  in_use = lunches(["Cod", "Eel", "", "Beans"])
  time_limit = each(0s, 1s)
  expect sample().revise(in_use, [1, 5], time_limit) fails Mistake {
    message: "the list of kept days names day 5, but the cycle ends on day 4",
  }

  expect sample().revise(in_use, [2, 3], time_limit) fails Mistake {
    message: `a kept day doesn't fill its meals properly: day 2 lunch main: there's no dish called "Eel"; day 3 lunch main: a dish is missing`,
  }

  plan = Plan.from_json(sample_json.replace("Fish apart", "Day 4 is kept"))
  expect plan.revise(in_use, [4], time_limit) fails Mistake {
    message: `the rule "Day 4 is kept" is there twice`,
  }
}

test "a swap exchanges two days, whichever is named first and however the menu is ordered" {
  (a, b): (Day, Day) = each((2, 4), (4, 2))
  menu = lunches(["Cod", "Lasagna", "Tuna", "Beans"])
  swapped = SwapOutcome.swapped(lunches(["Cod", "Beans", "Tuna", "Lasagna"]))
  expect sample().swap(menu, a, b) == swapped
  expect sample().swap(menu.reversed(), a, b) == swapped
}

test "a swap gives no menu that moves a pin, or brings fish together as the cycle starts over" {
  menu = lunches(["Cod", "Lasagna", "Tuna", "Beans"])
  expect sample().swap(menu, 1, 3) == :broken([
    Violation { rule: "Cod is pinned to day 1", detail: "day 1 has 0, but needs at least 1" },
  ])

  expect sample().swap(menu, 3, 4) == :broken([
    Violation {
      rule: "Fish apart",
      detail: "Tuna on day 4 and Cod on day 1 of the next cycle are 1 day apart",
    },
  ])
}

test "a swap may mend a menu, but gives none that still has a fault" {
  expect sample().swap(lunches(["Cod", "Beans", "Lasagna", "Tuna"]), 3, 4)
    == :swapped(lunches(["Cod", "Beans", "Tuna", "Lasagna"]))
  expect sample().swap(lunches(["Cod", "Beans", "Lasagna"]), 2, 3)
    == :misfilled(["day 4 lunch main: a dish is missing"])
}

test "a swap needs two different days of the cycle" {
  expect sample().swap([], 2, 2) fails Mistake { message: "the swap names day 2 twice" }
  (a, b): (Day, Day) = each((1, 5), (5, 1))
  expect sample().swap([], a, b) fails Mistake {
    message: "the swap names day 5, but the cycle ends on day 4",
  }
}

// Two weeks with a choice of mains at two meals, which is too much to settle in one round.
fn two_weeks() -> Description {
  Description {
    days: 14,
    meals: ["lunch", "supper"].map(name => Meal { name, courses: ["main", "main"] }),
    dishes: Map.of_pairs(List.filled_by(80, n => ("dish {n}", Dish { courses: ["main"] }))),
    spacings: [SpacingRule { name: "No repeats", each_dish: true, days_apart: 7 }],
  }
}

type Slip = pin_on_the_day | pin_on_the_next | ban | demand

// Adds a rule that can't be kept together with this serving's day.
fn with_slip(
  take description: Description,
  slip: Slip,
  served: Serving,
  absent: Text,
) -> Description {
  limit = LimitRule { name: "Slip", per: :day, days: [served.day] }
  match slip {
    :pin_on_the_day => description.pins.push(Pin { dish: absent, day: served.day })
    :pin_on_the_next => description.pins.push(Pin { dish: served.dish, day: served.day % 14 + 1 })
    :ban => description.limits.push(LimitRule {
      ..limit,
      dishes: Selection { named: [served.dish] },
      at_most: Amount(0),
    })
    :demand => description.limits.push(LimitRule {
      ..limit,
      dishes: Selection { named: [absent] },
      at_least: Amount(1),
    })
  }

  description
}

// Work is measured by the questions about stopping, which no machine's speed affects.
test "a revision names a clash about as soon as a solve does with its kept days as pins" {
  set_time_limit(120s)
  seed = u64(each(0..3))
  var rng = random.new(seed)
  :solved(menu) = Plan(two_weeks()).solve(1s, seed) else panic("there's a menu")
  served = menu[rng.below(menu.size)]
  absent = two_weeks().dishes.keys().first_where(dish => {
    not menu.any(serving => serving.day == served.day and serving.dish == dish)
  }) else panic("a day has only four dishes")

  kept = List.filled_by(rng.below(8), _ => Day(rng.between(1, 14))) + [served.day]
  changed = with_slip(two_weeks(), each(Slip.all), served, absent)

  var pinned = copy changed
  for serving in menu.filter(serving => kept.has(serving.day)) {
    pinned.pins.push(Pin { dish: serving.dish, day: serving.day, meal: serving.meal })
  }

  var solving = Stopper(:not_at_all)
  solved = Plan(pinned).solve_until(() => solving.should_stop())
  var revising = Stopper(:after(2 * solving.asked))
  revised = Plan(changed).revise_until(menu, kept, () => revising.should_stop())
  expect solved is :impossible(_)
  expect revised is :impossible(clash) and clash.is_minimal
}
