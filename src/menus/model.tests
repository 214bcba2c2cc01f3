// Compares the whole library with a slow model, on small random descriptions and all their menus.
// The model works on names, as the spec does, and calls none of the library's code.
import random { Rng }
import ./menus {
  Amount, Clash, Day, Description, Dish, Food, LimitRule, Meal, Measure, Mistake, Names, Per, Pin,
  Plan, Revision, RevisionOutcome, Selection, Serving, SpacingRule, SwapOutcome,
}
import ./stopper { Stopper }

fn ingredient(description: Description, name: Str) -> Food {
  description.ingredients.get(name) else panic("it's declared")
}

fn is_known_free(description: Description, food: Food, allergen: Str) -> Bool {
  if food.allergens is none and food.made_of.is_empty() { return false }
  not (food.allergens else []).has(allergen)
    and food.made_of.all(
      (part, _) => is_known_free(description, ingredient(description, part), allergen)
    )
}

// The model counts in units of 10^-18, which is exact for a sauce in a sauce in a dish.
const one: i128 = 1_000_000_000_000_000_000

fn number(amount: Amount) -> i128 { i128(amount.units) * (one / 1_000_000) }

fn amount_in(description: Description, recipe: Map<Text, Amount>, wanted: Str) -> i128 {
  var total = i128(0)
  for part, amount in recipe {
    share = if part == wanted {
      one
    } else {
      amount_in(description, ingredient(description, part).made_of, wanted)
    }

    total += share * amount.units / 1_000_000
  }

  total
}

// The names of all that's listed in a recipe, at any depth and in any amount.
fn listed_in(description: Description, recipe: Map<Text, Amount>) -> List<Text> {
  recipe.keys()
    .flat_map(part => listed_in(description, ingredient(description, part).made_of) + [part])
}

fn allows(names: Names?, name: Str) -> Bool { names?.has(name) else true }

fn is_selected(description: Description, selection: Selection, name: Str) -> Bool {
  dish = description.dishes.get(name) else panic("it's declared")
  food = Food { allergens: dish.allergens, made_of: dish.ingredients }
  allows(selection.named, name)
    and (selection.tagged?.any(tag => dish.tags.has(tag)) else true)
    and (selection.containing?.any(part => listed_in(description, dish.ingredients).has(part))
      else true)
    and (selection.free_of?.all(allergen => is_known_free(description, food, allergen)) else true)
    and (selection.may_contain?.any(allergen => not is_known_free(description, food, allergen))
      else true)
}

fn period_totals(description: Description, limit: LimitRule, menu: [Serving]) -> List<i128> {
  var totals = Map<(Int, Text), i128>()
  for serving in menu {
    if not (allows(limit.meals, serving.meal) and allows(limit.courses, serving.course)) {
      continue
    }

    if limit.days is some(days) and not days.has(serving.day) { continue }
    period: (Int, Text) = match limit.per {
      :meal => (serving.day, serving.meal)
      :day => (serving.day, "")
      :week => (serving.day.ceil_div(description.days_per_week), "")
      :cycle => (0, "")
    }

    dish = description.dishes.get(serving.dish) else panic("it's declared")
    amount = match limit.of {
      :servings => one
      :equipment(name) => number(dish.equipment.get(name) else Amount(0))
      :ingredient(name) => amount_in(description, dish.ingredients, name)
    }

    totals.get_or_insert(period, 0) += if is_selected(description, limit.dishes, serving.dish) {
      amount
    } else {
      0
    }
  }

  totals.values()
}

fn keeps_limit(description: Description, limit: LimitRule, menu: [Serving]) -> Bool {
  period_totals(description, limit, menu).all(total => {
    (limit.at_least.map(least => number(least) <= total) else true)
      and (limit.at_most.map(most => total <= number(most)) else true)
  })
}

// Serves the cycle three times over, and compares every two servings.
fn keeps_spacing(description: Description, spacing: SpacingRule, menu: [Serving]) -> Bool {
  group = menu.filter(serving => {
    allows(spacing.meals, serving.meal)
      and allows(spacing.courses, serving.course)
      and is_selected(description, spacing.dishes, serving.dish)
  })

  var served = List<(Int, Text)>()
  for cycle in 0..3 {
    for serving in group {
      day = cycle * description.days + serving.day
      for (other_day, other) in served {
        is_similar = other == serving.dish or not spacing.each_dish
        if is_similar and (day - other_day).abs() < spacing.days_apart { return false }
      }

      served.push((day, serving.dish))
    }
  }

  true
}

fn broken_rules(description: Description, menu: [Serving]) -> Set<Text> {
  var broken = Set<Text>()
  if Set.of(menu.map(serving => (serving.day, serving.meal, serving.dish))).size < menu.size {
    broken.add("No dish twice in one meal")
  }

  for limit in description.limits {
    if not keeps_limit(description, limit, menu) { broken.add(limit.name) }
  }

  for spacing in description.spacings {
    if not keeps_spacing(description, spacing, menu) { broken.add(spacing.name) }
  }

  for pin in description.pins {
    if not menu.any(serving => is_at(pin, serving) and serving.dish == pin.dish) {
      broken.add(name_of(pin))
    }
  }

  broken
}

fn is_at(pin: Pin, serving: Serving) -> Bool {
  serving.day == pin.day
    and serving.meal == (pin.meal else serving.meal)
    and serving.course == (pin.course else serving.course)
}

fn name_of(pin: Pin) -> Text {
  "{pin.dish} is pinned to day {pin.day} {pin.meal else ""} {pin.course else ""}".words()
    .list()
    .join(" ")
}

// A menu whose dishes have yet to be chosen.
fn blank_menu(description: Description) -> List<Serving> {
  var blanks = List<Serving>()
  for day in 1..=description.days {
    for meal in description.meals.filter(each => each.days?.has(day) else true) {
      for course in meal.courses {
        blanks.push(Serving { day, meal: meal.name, course, dish: "" })
      }
    }
  }

  blanks
}

fn every_menu(description: Description) -> List<List<Serving>> {
  var all: List<List<Serving>> = [[]]
  for blank in blank_menu(description) {
    dishes = description.dishes.filter(
      (_, dish) => dish.courses.has(blank.course) and allows(dish.meals, blank.meal)
    )
    servings = dishes.keys().map(dish => Serving { ..blank, dish })
    all = all.flat_map(start => servings.map(serving => start + [serving]))
  }

  all
}

// The dishes with no recipe that suit one of these blanks, and pass every test but `containing`.
fn unknown_dishes(description: Description, selection: Selection, blanks: [Serving]) -> List<Text> {
  description.dishes
    .filter((name, dish) => {
      dish.ingredients.is_empty()
        and blanks.any(blank => dish.courses.has(blank.course) and allows(dish.meals, blank.meal))
        and is_selected(description, Selection { ..selection, containing: none }, name)
    })
    .keys()
}

// Each rule on an ingredient that could apply to dishes with no recipe, and those dishes.
fn missing_recipes(description: Description) -> Map<Text, List<Text>> {
  var missing = Map<Text, List<Text>>()
  for limit in description.limits {
    if limit.of is not :ingredient(_) and limit.dishes.containing is none { continue }
    blanks = blank_menu(description).filter(blank => {
      (limit.days?.has(blank.day) else true)
        and allows(limit.meals, blank.meal)
        and allows(limit.courses, blank.course)
    })

    missing[limit.name] = unknown_dishes(description, limit.dishes, blanks)
  }

  for spacing in description.spacings {
    if spacing.dishes.containing is none { continue }
    blanks = blank_menu(description)
      .filter(blank => allows(spacing.meals, blank.meal) and allows(spacing.courses, blank.course))
    missing[spacing.name] = unknown_dishes(description, spacing.dishes, blanks)
  }

  missing.filter((_, dishes) => not dishes.is_empty())
}

// Of the mistakes that NOTES.md lists, these are the ones that a random description can have.
fn has_mistake(description: Description) -> Bool {
  menu = every_menu(description).first() else return true
  is_whole_weeks = description.days % description.days_per_week == 0
  description.limits.any(limit => {
    period_totals(description, limit, menu).is_empty()
      or (limit.per == :week and not is_whole_weeks)
      or (limit.at_least is some(least) and limit.at_most is some(most) and least > most)
  })
    or description.spacings.any(spacing => {
      not menu.any(
        serving => allows(spacing.meals, serving.meal) and allows(spacing.courses, serving.course)
      )
    })
    or description.pins.any(pin => not menu.any(serving => is_at(pin, serving)))
    or Set.of(description.pins.map(name_of)).size < description.pins.size
    or not missing_recipes(description).is_empty()
}

// It's 0, or else up to `most`, in halves or with as many as this many decimal places.
fn random_amount(edit rng: Rng, most: Int, places: Size) -> Amount {
  if rng.chance(0.15) { return Amount(0) }
  step = if rng.chance(0.4) { 500_000 } else { 10.pow(Size(6 - rng.between(0, places))) }
  Amount.units(step * rng.between(1, most * 1_000_000 / step))
}

fn sometimes(edit rng: Rng, names: [Text]) -> Names? {
  if rng.chance(0.2) { rng.sample(names, Size(rng.between(1, min(names.size, 2)))) } else { none }
}

fn random_food(edit rng: Rng, parts: [Text], places: Size) -> Food {
  var food = Food {}
  if rng.chance(0.8) {
    food.allergens = rng.sample(["nut", "egg"], Size(Int(rng.chance(0.2))))
  }

  for part in parts {
    if rng.chance(0.4) { food.made_of[part] = random_amount(edit rng, 2, places) }
  }

  food
}

fn random_selection(edit rng: Rng) -> Selection {
  Selection {
    named: sometimes(edit rng, ["A", "B", "C", "D"]),
    tagged: sometimes(edit rng, ["fish"]),
    containing: sometimes(edit rng, ["beef", "ragu"]),
    free_of: sometimes(edit rng, ["nut", "egg"]),
    may_contain: sometimes(edit rng, ["nut", "egg"]),
  }
}

// Some of these days, in any order.
fn some_days(edit rng: Rng, days: Int) -> List<Day> {
  rng.sample(List.filled_by(days, day => Day(day + 1)), Size(rng.between(1, days)))
}

// A bound that's on a total that this menu has, or a millionth to either side of it.
fn bound_near(edit rng: Rng, total: i128) -> Amount {
  offset = if rng.chance(0.5) { 0 } else { rng.between(-1, 1) }
  Amount.units(max(Int(total / (one / 1_000_000)) + offset, 0))
}

fn random_limit(edit rng: Rng, description: Description, name: Str) -> LimitRule {
  measures: List<Measure> = [
    :servings,
    :equipment("oven"),
    :ingredient("beef"),
    :ingredient("ragu"),
  ]
  var limit = LimitRule {
    name,
    of: measures[rng.below(4)],
    dishes: random_selection(edit rng),
    per: Per.all[rng.below(4)],
    days: if rng.chance(0.2) { some_days(edit rng, description.days) } else { none },
    meals: sometimes(edit rng, description.meals.map(meal => meal.name)),
    courses: sometimes(edit rng, description.meals.flat_map(meal => meal.courses)),
  }

  menu = rng.choice(every_menu(description)) else []
  totals = period_totals(description, limit, menu)
  if rng.chance(0.4) {
    limit.at_least = bound_near(edit rng, rng.choice(totals) else 0)
  }

  if limit.at_least is none or rng.chance(0.5) {
    limit.at_most = bound_near(edit rng, totals.max() else 0)
  }

  limit
}

fn random_spacing(edit rng: Rng, description: Description, name: Str) -> SpacingRule {
  SpacingRule {
    name,
    dishes: random_selection(edit rng),
    days_apart: rng.between(1, if rng.chance(0.3) { description.days + 1 } else { 2 }),
    each_dish: rng.chance(0.5),
    meals: sometimes(edit rng, description.meals.map(meal => meal.name)),
    courses: sometimes(edit rng, description.meals.flat_map(meal => meal.courses)),
  }
}

fn random_pin(edit rng: Rng, description: Description) -> Pin {
  blank = rng.choice(blank_menu(description)) else panic("something is served")
  Pin {
    dish: rng.choice(description.dishes.keys()) else panic("there are dishes"),
    day: if rng.chance(0.9) { blank.day } else { rng.between(1, description.days) },
    meal: if rng.chance(0.5) { blank.meal } else { none },
    course: if rng.chance(0.5) { blank.course } else { none },
  }
}

// Up to eight days, with at most six slots between them so that every menu can be tried. A meal may
// be served every day, or be listed twice with other courses for other days.
fn random_calendar(edit rng: Rng) -> Description {
  days = rng.between(1, 8)
  loop {
    meals = List.filled_by(rng.between(1, 3), _ => Meal {
      name: rng.choice(["lunch", "supper", "snack"]) else panic("there are names"),
      courses: List.filled_by(rng.between(1, 3), _ => if rng.chance(0.6) {
        "main"
      } else {
        "side"
      }),
      days: if rng.chance(0.3) { none } else { some_days(edit rng, days) },
    })

    servings = meals.flat_map(
      meal => List
        .filled_by(days, day => (day + 1, meal.name))
        .filter(((day, _)) => meal.days?.has(day) else true)
    )
    calendar = Description { days, days_per_week: rng.between(1, 3), meals, dishes: Map() }
    if Set.of(servings).size == servings.size and blank_menu(calendar).size <= 6 { return calendar }
  }
}

// Its rules often need a recipe that it lacks.
fn random_draft(seed: u64) -> Description {
  var rng = random.new(seed)
  var description = Description {
    ..random_calendar(edit rng),
    allergens: ["nut", "egg"],
    tags: ["fish"],
    equipment: ["oven"],
  }

  // A sauce's amounts have three places, which keeps every total within the 18 digits allowed.
  var foods = List<(Text, Food)>()
  for name in ["beef", "ragu", "sauce"] {
    foods.push((name, random_food(edit rng, foods.map(((part, _)) => part), 3)))
  }

  rng.shuffle(edit foods)
  description.ingredients = Map.of_pairs(foods)

  courses = Set.of(description.meals.flat_map(meal => meal.courses)).keys()
  for name in ["A", "B", "C", "D"] {
    food = random_food(edit rng, description.ingredients.keys(), 6)
    description.dishes[name] = Dish {
      courses: rng.sample(courses, Size(rng.between(1, courses.size))),
      meals: sometimes(edit rng, description.meals.map(meal => meal.name)),
      tags: if rng.chance(0.4) { ["fish"] } else { [] },
      ingredients: food.made_of,
      allergens: food.allergens,
      equipment: Map.of_pairs(
        if rng.chance(0.8) { [("oven", random_amount(edit rng, 2, 6))] } else { [] }
      ),
    }
  }

  limits = List.filled_by(rng.between(0, 3), n => random_limit(edit rng, description, "limit {n}"))
  spacings =
    List.filled_by(rng.between(0, 2), n => random_spacing(edit rng, description, "spacing {n}"))
  pins = List.filled_by(rng.between(0, 2), _ => random_pin(edit rng, description))
  Description { ..description, limits, spacings, pins }
}

// A draft with just those recipes filled in that its rules need. The filling has a label only if
// the dish does, so each rule picks the same dishes as before.
fn random_description(seed: u64) -> Description {
  var description = random_draft(seed)
  description.ingredients["water"] = Food { allergens: [] }
  description.ingredients["leftovers"] = Food {}
  for name in missing_recipes(description).values().flat_map(dishes => dishes) {
    edit dish = description.dishes.get(name) else panic("it's declared")
    dish.ingredients[if dish.allergens is none { "leftovers" } else { "water" }] = Amount(1)
  }

  description
}

// Checks every menu, shuffled, and returns the rules that each one breaks.
fn check_every_menu(description: Description, plan: Plan, edit rng: Rng) -> List<Set<Text>> {
  var outcomes = List<Set<Text>>()
  for in_order in every_menu(description) {
    var menu = copy in_order
    rng.shuffle(edit menu)
    broken = broken_rules(description, menu)
    match plan.check(menu) {
      :valid => expect broken.is_empty()
      :broken(violations) => {
        expect Set.of(violations.map(violation => violation.rule)) == broken
          and not broken.is_empty()
      }
      :misfilled(faults) => panic("every menu fills its meals: {faults}")
    }

    outcomes.push(broken)
  }

  outcomes
}

// Every menu breaks one of the rules, but whichever needed one is left out, some menu keeps the
// others.
fn check_clash(clash: Clash, outcomes: [Set<Text>]) {
  expect outcomes.all(broken => broken.has_any(Set.of(clash.rules)))
  expect clash.needed == clash.rules.filter(rule => clash.needed.has(rule))
  expect clash.is_minimal == (clash.needed == clash.rules)
  for left_out in clash.needed {
    expect outcomes.any(broken => clash.rules.all(rule => rule == left_out or not broken.has(rule)))
  }
}

type Ending = refused | solved | impossible

fn compare_with_model(seed: u64) -> Ending {
  description = random_description(seed)
  plan = Plan(description) catch _ {
    expect has_mistake(description)
    return :refused
  }

  expect not has_mistake(description)
  var rng = random.new(seed)
  outcomes = check_every_menu(description, plan, edit rng)
  match plan.solve_until(() => false) {
    :solved(menu) => {
      expect every_menu(description).has(menu) and broken_rules(description, menu).is_empty()
      :solved
    }
    :impossible(clash) => {
      expect clash.is_minimal
      check_clash(clash, outcomes)
      :impossible
    }
    :out_of_time => panic("there's no time limit")
  }
}

test "reading, checking and solving agree with the model" {
  set_time_limit(120s)
  endings = List.filled_by(400, seed => compare_with_model(u64(seed)))

  // Each ending has to be common, or the comparison would show little.
  for ending in Ending.all { expect endings.count(each => each == ending) >= 50 }
}

test "they agree on new descriptions too" (seed: u64) {
  set_time_limit(120s)
  _ = compare_with_model(seed)
}

test "a description is refused for just the recipes that a rule needs, and names them all" {
  set_time_limit(120s)
  var refused = 0, accepted = 0
  for seed in u64(0)..600 {
    if has_mistake(random_description(seed)) { continue }
    draft = random_draft(seed)
    missing = missing_recipes(draft)
    if missing.is_empty() {
      _ = Plan(draft)
      accepted += Int(draft.dishes.any((_, dish) => dish.ingredients.is_empty()))
    } else {
      expect Plan(draft) fails Mistake { message } and missing.any((rule, dishes) => {
        message.contains(rule)
          and draft.dishes.keys().filter(dish => message.contains("\"{dish}\"")) == dishes
      })

      refused += 1
    }
  }

  expect refused >= 50 and accepted >= 50
}

test "a solve that's stopped says so, or gives an answer that the model agrees with" {
  set_time_limit(120s)
  description = random_description(u64(each(0..30)))
  if has_mistake(description) { return }
  plan = Plan(description)
  outcomes = every_menu(description).map(menu => broken_rules(description, menu))
  var patience = 0, had_answer = false, needed = List<Text>()
  loop {
    var stopper = Stopper(:after(patience))
    outcome = plan.solve_until(() => stopper.should_stop())
    was_stopped = stopper.has_said_stop
    match outcome {
      :solved(menu) =>
        expect plan.check(menu) == :valid and broken_rules(description, menu).is_empty()
      :impossible(clash) => {
        expect clash.is_minimal or was_stopped
        check_clash(clash, outcomes)

        // What was shown to be needed in less time isn't forgotten.
        expect needed.all(rule => clash.needed.has(rule))
        needed = clash.needed
      }

      // An answer isn't lost if time runs out while it's being improved.
      :out_of_time => expect was_stopped and not had_answer
    }

    if not was_stopped { break }
    had_answer = outcome is not :out_of_time
    patience += 1 + patience / 8
  }
}

test "wherever a solve is told to stop, once is as good as saying so from then on" {
  set_time_limit(120s)
  description = random_description(u64(each(0..30)))
  if has_mistake(description) { return }
  plan = Plan(description)
  var stop_at = 1
  loop {
    var stopper = Stopper(:after(stop_at - 1))
    told_always = plan.solve_until(() => stopper.should_stop())
    if not stopper.has_said_stop { break }
    stopper = Stopper(:only_at(stop_at))
    told_once = plan.solve_until(() => stopper.should_stop())
    expect told_once == told_always
    stop_at += 1 + stop_at / 8
  }
}

test "a menu with a serving added, dropped or changed is misfilled exactly when the model says" (
  seed: u64,
) {
  set_time_limit(120s)
  description = Description { ..random_description(seed), limits: [], spacings: [], pins: [] }
  menus = every_menu(description)
  var rng = random.new(seed)
  whole = rng.choice(menus) else return
  plan = Plan(description)
  for _ in 0..20 {
    var menu = copy whole
    at = rng.below(menu.size)
    match rng.below(6) {
      0 => menu.push(whole[at])
      1 => _ = menu.remove(at)
      2 => menu[at].day = rng.between(1, description.days + 1)
      3 => menu[at].meal = whole[rng.below(whole.size)].meal
      4 => menu[at].course = whole[rng.below(whole.size)].course
      else => menu[at].dish = rng.choice(["A", "B", "C", "D", "E"]) else panic("there are names")
    }

    is_whole = menus.any(other => {
      other.size == menu.size
        and menu.all(serving => menu.count(s => s == serving) == other.count(s => s == serving))
    })

    expect (plan.check(menu) is not :misfilled(_)) == is_whole
  }
}

test "the allergen report lists what the model finds in each dish" (seed: u64) {
  description = Description { ..random_description(seed), limits: [], spacings: [], pins: [] }
  if has_mistake(description) { return }
  reports = Plan(description).allergen_reports()
  expect reports.map(report => report.dish) == description.dishes.keys()
  for report in reports {
    dish = description.dishes.get(report.dish) else panic("it's declared")
    var foods = Map.of(
      listed_in(description, dish.ingredients),
      part => (part, ingredient(description, part)),
    )
    foods[report.dish] = Food { allergens: dish.allergens, made_of: dish.ingredients }
    unlabeled = foods.filter((_, food) => food.allergens is none and food.made_of.is_empty())
    expect report.unlabeled.sorted() == unlabeled.keys().sorted()
    expect Set.of(report.contains)
      == Set.of(foods.values().flat_map(food => food.allergens else []))
    for allergen in description.allergens {
      is_clear = report.unlabeled.is_empty() and not report.contains.has(allergen)
      expect is_clear == is_selected(description, Selection { free_of: [allergen] }, report.dish)
    }
  }
}

// One of these menus, with a few of its rows repeated, dropped, moved, emptied or changed.
fn random_menu_in_use(
  edit rng: Rng,
  description: Description,
  menus: [List<Serving>],
) -> List<Serving> {
  var rows = rng.choice(menus) else panic("there's a menu")
  for _ in 0..rng.below(4) {
    if rows.is_empty() { break }
    at = rng.below(rows.size)
    dish: Text = rng.choice(["A", "B", "C", "D", "E", ""]) else panic("there are names")
    match rng.below(6) {
      0 | 1 => rows.push(Serving { ..rows[at], dish })
      2 => _ = rows.remove(at)
      3 => rows[at].day = rng.between(1, description.days + 1)
      4 => rows[at].course = rng.choice(["main", "side", "soup"]) else panic("there are names")
      else => rows[at].dish = dish
    }
  }

  rng.shuffle(edit rows)
  rows
}

fn new_servings(rows: [Serving], menu: [Serving]) -> Int {
  menu.count(serving => not rows.has(serving))
}

fn sorted_servings(menu: [Serving]) -> List<Serving> {
  menu.sorted_by(serving => (serving.day, serving.meal[..], serving.course[..], serving.dish[..]))
}

// Makes each change by hand. None is empty, undoes itself, or shares its course with another.
fn check_changes(rows: [Serving], revision: Revision) {
  var menu = rows.filter(row => row.dish != "")
  for change in revision.changes {
    blank = Serving { day: change.day, meal: change.meal, course: change.course, dish: "" }
    for dish in change.going {
      _ = menu.remove(menu.find(Serving { ..blank, dish }) else panic("what goes was there"))
    }

    for dish in change.coming { menu.push(Serving { ..blank, dish }) }
    expect change.going.size + change.coming.size > 0
    expect not change.going.any(dish => change.coming.has(dish))
  }

  expect sorted_servings(menu) == sorted_servings(revision.menu)
  expect Set.of(revision.changes.map(change => (change.day, change.meal, change.course))).size
    == revision.changes.size
}

fn servings_on(day: Day, rows: [Serving]) -> List<Serving> {
  sorted_servings(rows.filter(row => row.day == day and row.dish != ""))
}

// A menu to revise, and every menu that it could become, with the rules that each one breaks.
data Trial {
  plan: Plan,
  rows: List<Serving>,
  kept: List<Day>,
  menus: List<List<Serving>>,
  broken: List<Set<Text>>,
}

// There's none if the description has a mistake, or if the kept days are rightly refused.
fn random_trial(seed: u64) -> Trial? {
  description = random_description(seed)
  if has_mistake(description) { return none }
  var rng = random.new(seed)
  (plan, menus) = (Plan(description), every_menu(description))
  rows = random_menu_in_use(edit rng, description, menus)
  kept = List.filled_by(rng.below(3), _ => Day(rng.between(1, description.days)))
  if kept.any(day => not menus.any(menu => servings_on(day, menu) == servings_on(day, rows))) {
    expect plan.revise_until(rows, kept, () => false) fails Mistake { .. }
    return none
  }

  broken = menus.map(menu => {
    var names = broken_rules(description, menu)
    for day in kept {
      if servings_on(day, menu) != servings_on(day, rows) { names.add("Day {day} is kept") }
    }

    names
  })

  Trial { plan, rows, kept, menus, broken }
}

fn check_revision(trial: Trial, outcome: RevisionOutcome, was_stopped: Bool) {
  match outcome {
    :revised(revision) => {
      expect trial.menus.find(revision.menu) is some(at) and trial.broken[at].is_empty()
      expect revision.new_servings == new_servings(trial.rows, revision.menu)
      expect revision.is_fewest or was_stopped
      check_changes(trial.rows, revision)
      for at, menu in trial.menus {
        if revision.is_fewest and trial.broken[at].is_empty() {
          expect new_servings(trial.rows, menu) >= revision.new_servings
        }
      }
    }
    :impossible(clash) => {
      expect clash.is_minimal or was_stopped
      check_clash(clash, trial.broken)
    }
    :out_of_time => expect was_stopped
  }
}

test "revising agrees with the model" {
  set_time_limit(120s)
  var counts = List<Int>(), clashes = List<Clash>()
  for seed in u64(0)..1000 {
    trial = random_trial(seed) else continue
    outcome = trial.plan.revise_until(trial.rows, trial.kept, () => false, seed)
    check_revision(trial, outcome, false)
    if outcome is :revised(revision) { counts.push(revision.new_servings) }
    if outcome is :impossible(clash) { clashes.push(clash) }
  }

  // Each ending has to be common, or the comparison would show little.
  with_kept_days = clashes.count(clash => clash.rules.any(rule => rule.ends_with("is kept")))
  expect with_kept_days >= 30 and clashes.size - with_kept_days >= 50
  for wanted in 0..3 { expect counts.count(count => min(count, 2) == wanted) >= 30 }
}

test "it agrees on new menus in use too" (seed: u64) {
  set_time_limit(120s)
  trial = random_trial(seed) else return
  check_revision(trial, trial.plan.revise_until(trial.rows, trial.kept, () => false), false)
}

test "a revision that's told once to stop asks no more, and its answer is true and no worse" {
  set_time_limit(120s)
  trial = random_trial(u64(each(0..60))) else return
  var stop_at = 1, had_answer = false, fewest = Int.max_value()
  loop {
    var stopper = Stopper(:only_at(stop_at))
    outcome = trial.plan.revise_until(trial.rows, trial.kept, () => stopper.should_stop())
    expect stopper.asked <= stop_at
    check_revision(trial, outcome, stopper.has_said_stop)
    if not stopper.has_said_stop { break }
    expect outcome is not :out_of_time or not had_answer
    had_answer = outcome is not :out_of_time
    if outcome is :revised(revision) {
      expect revision.new_servings <= fewest
      fewest = revision.new_servings
    }

    stop_at += 1 + stop_at / 8
  }
}

// Every two servings of one dish count, and those that are close together count more.
fn repetition(menu: [Serving], days: Int) -> Int {
  var total = 0
  for at, a in menu {
    for b in menu[..at].filter(other => other.dish == a.dish) {
      gap = (a.day - b.day).abs()
      total += 1_000_000 / (1 + min(gap, days - gap))
    }
  }

  total
}

test "no one replacement makes a revision less repetitive without another new serving" {
  set_time_limit(120s)
  seed = u64(each(0..300))
  description = Description { ..random_description(seed), limits: [], spacings: [], pins: [] }
  if has_mistake(description) { return }
  (plan, menus) = (Plan(description), every_menu(description))

  // Two menus are mixed, so that a course often has more dishes than can stay.
  var rng = random.new(seed)
  rows = random_menu_in_use(edit rng, description, menus)
    + random_menu_in_use(edit rng, description, menus)
  :revised(revision) = plan.revise_until(rows, [], () => false, seed) else return
  for menu in menus {
    is_one_apart =
      List.filled_by(menu.size, at => menu[at] != revision.menu[at]).count(differs => differs) == 1
    if is_one_apart
        and new_servings(rows, menu) == revision.new_servings
        and broken_rules(description, menu).is_empty() {
      expect repetition(menu, description.days) >= repetition(revision.menu, description.days)
    }
  }
}

// Renumbers the rows, and writes each in the first blank for its course. There's none if a row has
// no blank, or a blank has no row.
fn swapped_by_hand(description: Description, rows: [Serving], a: Day, b: Day) -> List<Serving>? {
  var left = rows.filter(row => row.day != a and row.day != b)
  for row in rows.filter(each => each.day == a) { left.push(Serving { ..row, day: b }) }
  for row in rows.filter(each => each.day == b) { left.push(Serving { ..row, day: a }) }

  var menu = List<Serving>()
  for blank in blank_menu(description) {
    menu.push(left.remove(try left.find_where(row => Serving { ..row, dish: "" } == blank)))
  }

  if left.is_empty() { menu } else { none }
}

// Tries each pair of days. `menus` is every menu that fills the meals.
fn check_swaps(
  description: Description,
  menus: [List<Serving>],
  rows: [Serving],
) -> List<SwapOutcome> {
  plan = Plan(description)
  var outcomes = List<SwapOutcome>()
  for a in 1..=description.days {
    for b in a + 1..=description.days {
      outcome = plan.swap(rows, a, b)
      expect plan.swap(rows, b, a) == outcome
      if swapped_by_hand(description, rows, a, b) is some(menu) and menus.has(menu) {
        names = broken_rules(description, menu)
        if names.is_empty() {
          expect outcome == :swapped(menu)
        } else {
          expect outcome is :broken(found) and Set.of(found.map(each => each.rule)) == names
        }
      } else {
        expect outcome is :misfilled(faults) and not faults.is_empty()
      }

      if outcome is :swapped(menu) and plan.check(rows) == :valid {
        expect plan.swap(menu, a, b) is :swapped(back)
          and sorted_servings(back) == sorted_servings(rows)
      }

      outcomes.push(outcome)
    }
  }

  outcomes
}

test "swapping agrees with the model, and swapping again undoes it" {
  set_time_limit(120s)
  var moved = 0, broken = 0, misfilled = 0
  for seed in u64(0)..1000 {
    description = random_description(seed)
    if has_mistake(description) { continue }
    var rng = random.new(seed)
    menus = every_menu(description)
    _ = check_swaps(description, menus, random_menu_in_use(edit rng, description, menus))

    var good =
      rng.choice(menus.filter(menu => broken_rules(description, menu).is_empty())) else continue
    rng.shuffle(edit good)
    for outcome in check_swaps(description, menus, good) {
      match outcome {
        :swapped(menu) => moved += Int(sorted_servings(menu) != sorted_servings(good))
        :broken(_) => broken += 1
        :misfilled(_) => misfilled += 1
      }
    }
  }

  // A good menu has to meet each ending often, or the comparison would show little.
  expect moved >= 30 and broken >= 30 and misfilled >= 30
}
