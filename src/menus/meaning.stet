// What a dietitian's rules mean, in her own terms: servings of named dishes, in any order.
//
// These are the definitions that the library's claims are about. They're never run, and they know
// nothing of slots or of how the solver counts.
import ./calendar { Day, Place, Scope, Serving, are_places_of, is_covered, share_a_period }
import ./changes { Change }
import ./kitchen { Dish, Selection, is_selected }
import ./menus { Clash, Description, Revision }
import ./pantry { Amount, Ingredients, amount_in, deepest }
import ./problem { Days }
import ./rules { LimitRule, Measure, Pin, SpacingRule, WrittenRule }

// The ingredients and the dishes, as they were described.
pub spec data Cookbook { ingredients: Ingredients, dishes: Map<Text, Dish> }

pub spec fn cookbook_of(description: Description) -> Cookbook {
  Cookbook { ingredients: description.ingredients, dishes: description.dishes }
}

pub spec fn is_valid_menu(description: Description, menu: [Serving]) -> Bool {
  fills_meals(description, menu)
    and every rule in rules_of(description) { keeps_rule(description, rule, menu) }
}

// These are names of rules, and any menu that fills the meals breaks one of them.
pub spec fn is_clash(description: Description, names: [Text]) -> Bool {
  (every name in names {
    any rule in rules_of(description) { name == name_of(rule) }
  })
    and every menu: [Serving] {
      if fills_meals(description, menu) { breaks_one_of(description, names, menu) }
    }
}

pub spec fn breaks_one_of(description: Description, names: [Text], menu: [Serving]) -> Bool {
  any rule in rules_of(description) {
    (any name in names { name == name_of(rule) }) and not keeps_rule(description, rule, menu)
  }
}

// Each needed name is one of the names, and some menu keeps the rules that have the others.
pub spec fn are_needed(description: Description, needed: [Text], names: [Text]) -> Bool {
  every left_out in needed {
    names.has(left_out)
      and any menu: [Serving] { keeps_all_but(description, names, left_out, menu) }
  }
}

pub spec fn keeps_all_but(
  description: Description,
  names: [Text],
  left_out: Text,
  menu: [Serving],
) -> Bool {
  opaque
  fills_meals(description, menu) and every rule in rules_of(description) {
    if any name in names { name == name_of(rule) and name != left_out } {
      keeps_rule(description, rule, menu)
    }
  }
}

// A row with an empty dish is no serving.
pub spec fn servings_in(rows: [Serving]) -> [Serving] { rows.filter(row => row.dish.size > 0) }

pub spec fn is_revision(
  description: Description,
  in_use: [Serving],
  kept: [Day],
  menu: [Serving],
) -> Bool {
  is_valid_menu(description, menu) and every day in kept { keeps_day(in_use, day, menu) }
}

pub spec fn keeps_day(in_use: [Serving], day: Day, menu: [Serving]) -> Bool {
  opaque
  every serving: Serving {
    if serving.day == day { menu.count_of(serving) == in_use.count_of(serving) }
  }
}

pub spec fn new_servings(in_use: [Serving], menu: [Serving]) -> Int {
  menu.count(serving => not in_use.has(serving))
}

pub spec fn none_has_fewer(
  description: Description,
  in_use: [Serving],
  kept: [Day],
  count: Int,
) -> Bool {
  every menu: [Serving] {
    if is_revision(description, in_use, kept, menu) { new_servings(in_use, menu) >= count }
  }
}

pub spec fn name_of_kept(day: Day) -> [u8] {
  opaque
  "Day " + signed_decimal(day) + " is kept"
}

// The menu fills the meals, and keeps each of the rules and kept days that has one of these names.
pub spec fn keeps_named(
  description: Description,
  in_use: [Serving],
  kept: [Day],
  names: [Text],
  menu: [Serving],
) -> Bool {
  opaque
  fills_meals(description, menu)
    and not breaks_one_of(description, names, menu)
    and every day in kept {
      if any name in names { name == name_of_kept(day) } { keeps_day(in_use, day, menu) }
    }
}

// No menu keeps all that's named, but whichever needed name is left out, some menu keeps the rest.
pub spec fn is_revision_clash(
  description: Description,
  in_use: [Serving],
  kept: [Day],
  clash: Clash,
) -> Bool {
  (every menu: [Serving] {
    not keeps_named(description, in_use, kept, clash.rules, menu)
  })
    and every left_out in clash.needed {
      clash.rules.has(left_out) and any menu: [Serving] {
        keeps_named(description, in_use, kept, all_but(clash.rules, left_out), menu)
      }
    }
}

pub spec fn all_but(names: [Text], left_out: Text) -> [Text] {
  names.filter(name => name != left_out)
}

// All that a revision says is so.
pub spec fn is_true_revision(
  description: Description,
  in_use: [Serving],
  kept: [Day],
  revision: Revision,
) -> Bool {
  is_revision(description, in_use, kept, revision.menu)
    and are_changes(in_use, revision.changes, revision.menu)
    and revision.new_servings == new_servings(in_use, revision.menu)
    and if revision.is_fewest {
      none_has_fewer(description, in_use, kept, revision.new_servings)
    }
}

// The changes take off just the servings that `before` has more of, and add those that it lacks.
pub spec fn are_changes(before: [Serving], changes: [Change], after: [Serving]) -> Bool {
  every serving: Serving {
    times_going(changes, serving) == max(before.count_of(serving) - after.count_of(serving), 0)
      and times_coming(changes, serving)
        == max(after.count_of(serving) - before.count_of(serving), 0)
  }
}

pub spec fn times_going(changes: [Change], serving: Serving) -> Int {
  changes.sum(change => if is_about(change, serving) {
    change.going.count_of(serving.dish)
  } else {
    0
  })
}

pub spec fn times_coming(changes: [Change], serving: Serving) -> Int {
  changes.sum(change => if is_about(change, serving) {
    change.coming.count_of(serving.dish)
  } else {
    0
  })
}

spec fn is_about(change: Change, serving: Serving) -> Bool {
  change.day == serving.day and change.meal == serving.meal and change.course == serving.course
}

// Each serving of day a is on day b, and each of day b is on day a.
pub spec fn with_days_exchanged(menu: [Serving], a: Day, b: Day) -> [Serving] {
  menu.map(serving => exchanged(serving, a, b))
}

pub spec fn exchanged(serving: Serving, a: Day, b: Day) -> Serving {
  if serving.day == a { return Serving { ..serving, day: b } }
  if serving.day == b { return Serving { ..serving, day: a } }
  serving
}

// However the meals are filled, the rule never has to guess what's in a dish.
pub spec fn has_recipes_for(description: Description, rule: WrittenRule) -> Bool {
  opaque
  every menu: [Serving] {
    every serving in menu {
      if fills_meals(description, menu) and needs_recipe(cookbook_of(description), rule, serving) {
        has_recipe(cookbook_of(description), serving.dish)
      }
    }
  }
}

// Each course of each meal has as many dishes as it's listed for, and they all suit it.
pub spec fn fills_meals(description: Description, menu: [Serving]) -> Bool {
  are_places_of(description.days, description.meals, menu.map(serving => place_of(serving)))
    and every serving in menu { is_suitable(description, serving) }
}

pub spec fn is_suitable(description: Description, serving: Serving) -> Bool {
  description.dishes.get(serving.dish) is some(dish) and suits(dish, place_of(serving))
}

pub spec fn rules_of(description: Description) -> [WrittenRule] {
  [WrittenRule.no_dish_twice]
    + description.limits.map(limit => WrittenRule.limit(limit))
    + description.spacings.map(spacing => WrittenRule.spacing(spacing))
    + description.pins.map(pin => WrittenRule.pin(pin))
}

pub spec fn keeps_rule(description: Description, rule: WrittenRule, menu: [Serving]) -> Bool {
  opaque
  match rule {
    :no_dish_twice => has_no_dish_twice(menu)
    :limit(limit) => keeps_limit(cookbook_of(description), description.days_per_week, limit, menu)
    :spacing(spacing) => keeps_spacing(cookbook_of(description), description.days, spacing, menu)
    :pin(pin) => keeps_pin(pin, menu)
  }
}

// What a clash or a failed check calls the rule.
pub spec fn name_of(rule: WrittenRule) -> [u8] {
  opaque
  match rule {
    :no_dish_twice => "No dish twice in one meal"
    :limit(limit) => limit.name
    :spacing(spacing) => spacing.name
    :pin(pin) => pin.dish
      + " is pinned to day "
      + signed_decimal(pin.day)
      + spaced(pin.meal)
      + spaced(pin.course)
  }
}

spec fn spaced(word: Text?) -> [u8] {
  if word is some(text) { " " + text } else { "" }
}

pub spec fn place_of(serving: Serving) -> Place {
  Place { day: serving.day, meal: serving.meal, course: serving.course }
}

pub spec fn suits(dish: Dish, place: Place) -> Bool {
  dish.courses.has(place.course)
    and if dish.meals is some(meals) { meals.has(place.meal) } else { true }
}

pub spec fn has_no_dish_twice(menu: [Serving]) -> Bool {
  every serving in menu { repeats(menu, serving) <= 1 }
}

pub spec fn repeats(menu: [Serving], serving: Serving) -> Int {
  menu.count(other => is_repeat(serving, other))
}

pub spec fn is_repeat(a: Serving, b: Serving) -> Bool {
  a.day == b.day and a.meal == b.meal and a.dish == b.dish
}

pub spec fn keeps_pin(pin: Pin, menu: [Serving]) -> Bool {
  any serving in menu {
    is_pinned(pin, place_of(serving)) and serving.dish == pin.dish
  }
}

pub spec fn is_pinned(pin: Pin, place: Place) -> Bool {
  place.day == pin.day
    and (if pin.meal is some(meal) { place.meal == meal } else { true })
    and (if pin.course is some(course) { place.course == course } else { true })
}

pub spec fn is_picked(cookbook: Cookbook, selection: Selection, name: Str) -> Bool {
  cookbook.dishes.get(name) is some(dish)
    and is_selected(cookbook.ingredients, selection, name, dish)
}

// Whether the rule counts this serving, or for how much, depends on what's in its dish.
pub spec fn needs_recipe(cookbook: Cookbook, rule: WrittenRule, serving: Serving) -> Bool {
  match rule {
    :limit(limit) => (limit.of is :ingredient(_) or limit.dishes.containing is not none)
      and could_apply(cookbook, scope_of(limit), limit.dishes, serving)
    :spacing(spacing) => spacing.dishes.containing is not none
      and could_apply(
        cookbook,
        Scope { meals: spacing.meals, courses: spacing.courses },
        spacing.dishes,
        serving,
      )
    :no_dish_twice | :pin(_) => false
  }
}

pub spec fn could_apply(
  cookbook: Cookbook,
  scope: Scope,
  selection: Selection,
  serving: Serving,
) -> Bool {
  is_covered(scope, place_of(serving))
    and is_picked(cookbook, Selection { ..selection, containing: none }, serving.dish)
}

pub spec fn has_recipe(cookbook: Cookbook, name: Str) -> Bool {
  cookbook.dishes.get(name) is some(dish) and dish.ingredients.size > 0
}

// However many times the cycle is served, two similar servings are never too close on the calendar.
// That goes for a serving and its own repeat in a later cycle too.
pub spec fn keeps_spacing(
  cookbook: Cookbook,
  days: Int,
  spacing: SpacingRule,
  menu: [Serving],
) -> Bool {
  every a in menu {
    every b in menu {
      if are_similar(cookbook, spacing, a, b) {
        is_one_serving = a == b and menu.count_of(a) == 1
        stay_apart(a.day, b.day, is_one_serving, days, spacing.days_apart)
      }
    }
  }
}

pub spec fn stay_apart(a: Int, b: Int, is_one_serving: Bool, days: Int, days_apart: Int) -> Bool {
  opaque
  every cycles_later: Int {
    (is_one_serving and cycles_later == 0) or (b + cycles_later * days - a).abs() >= days_apart
  }
}

pub spec fn are_similar(cookbook: Cookbook, spacing: SpacingRule, a: Serving, b: Serving) -> Bool {
  scope = Scope { meals: spacing.meals, courses: spacing.courses }
  is_covered(scope, place_of(a))
    and is_picked(cookbook, spacing.dishes, a.dish)
    and is_covered(scope, place_of(b))
    and is_picked(cookbook, spacing.dishes, b.dish)
    and (a.dish == b.dish or not spacing.each_dish)
}

// Each meal, day, week or cycle in which the limit covers a serving is within its bounds.
pub spec fn keeps_limit(
  cookbook: Cookbook,
  days_per_week: Days,
  limit: LimitRule,
  menu: [Serving],
) -> Bool {
  every serving in menu {
    if is_covered(scope_of(limit), place_of(serving)) {
      is_in_bounds(
        cookbook,
        limit,
        period_total(cookbook, days_per_week, limit, place_of(serving), menu),
      )
    }
  }
}

pub spec fn scope_of(limit: LimitRule) -> Scope {
  Scope { days: limit.days, meals: limit.meals, courses: limit.courses }
}

pub spec fn is_in_bounds(cookbook: Cookbook, limit: LimitRule, total: Int) -> Bool {
  (if limit.at_least is some(least) { in_fine_units(cookbook, least) <= total } else { true })
    and (if limit.at_most is some(most) { total <= in_fine_units(cookbook, most) } else { true })
}

// What the limit counts in the period that this place is in.
pub spec fn period_total(
  cookbook: Cookbook,
  days_per_week: Days,
  limit: LimitRule,
  place: Place,
  menu: [Serving],
) -> Int {
  menu.sum(serving => {
    counts = is_covered(scope_of(limit), place_of(serving))
      and share_a_period(limit.per, days_per_week, place, place_of(serving))
    if counts { amount_of(cookbook, limit.of, limit.dishes, serving.dish) } else { 0 }
  })
}

// What one serving of a dish adds to a limit.
pub spec fn amount_of(
  cookbook: Cookbook,
  measure: Measure,
  selection: Selection,
  name: Str,
) -> Int {
  opaque
  dish = cookbook.dishes.get(name) else return 0
  if not is_picked(cookbook, selection, name) { return 0 }
  match measure {
    :servings => pow10(finest_places(cookbook))
    :equipment(used) => if dish.equipment.get(used) is some(time) {
      in_fine_units(cookbook, time)
    } else {
      0
    }
    :ingredient(used) =>
      amount_in(cookbook.ingredients, dish.ingredients, used, deepest(cookbook.ingredients))
  }
}

// Limits are added up with this many decimal places, which is enough for the deepest sauce.
pub spec fn finest_places(cookbook: Cookbook) -> Int { 6 * deepest(cookbook.ingredients) }

pub spec fn in_fine_units(cookbook: Cookbook, amount: Amount) -> Int {
  amount.units * pow10(finest_places(cookbook) - 6)
}
