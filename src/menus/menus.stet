// Builds and checks repeating cafeteria menus. This module is the library's interface.
//
// Write a Description, or read one from JSON, and make a Plan of it. The workings behind its
// methods are in the parts checking, solving and revising.
pub module

part checking, revising, solving, lemmas/menus, lemmas/revising, lemmas/swapping

import json { Json }
import ./calendar { Calendar, Scope, are_in_order, are_places_of, check_days, max_days }
import ./changes { changes_between }
import ./checker { Breach }
import ./kitchen { Entry, Kitchen, Vocabulary, food_of, max_dishes }
import ./meaning {
  all_but, are_needed, breaks_one_of, cookbook_of, fills_meals, has_recipe, has_recipes_for,
  is_clash, is_suitable, is_valid_menu, keeps_all_but, keeps_rule, name_of, needs_recipe,
  period_total, place_of, repeats, rules_of, is_revision, is_revision_clash, is_true_revision,
  keeps_day, keeps_named, name_of_kept, new_servings, none_has_fewer, servings_in, exchanged,
  with_days_exchanged,
}
import ./mistake
import ./novelty { count_new, new_in }
import ./pantry { is_report_of }
import ./problem { Problem, Rule, fills, keeps, meets, solves }
import ./reviser { Task, is_seated_solution }
import ./rules { Layout, NamedRule, WrittenRule, serves_again }
import ./seating {
  are_seated, can_be_seated, former_dishes, is_seating_of, seated_choices, seats_of,
}
import ./solver { are_needed_in, cannot_all_be_kept, keeps_others }
import ./stopping { Latch, stop_if }
import ./variety { Cycle, vary }

pub type AllergenReport = pantry.AllergenReport
pub type Amount = pantry.Amount
pub type Change = changes.Change
pub type Day = calendar.Day
pub type DayList = calendar.DayList
pub type Days = problem.Days
pub type Dish = kitchen.Dish
pub type Food = pantry.Food
pub type LimitRule = rules.LimitRule
pub type Meal = calendar.Meal
pub type Measure = rules.Measure
pub type Mistake = mistake.Mistake
pub type Names = kitchen.Names
pub type Per = calendar.Per
pub type Pin = rules.Pin
pub type Place = calendar.Place
pub type Selection = kitchen.Selection
pub type Serving = calendar.Serving
pub type SpacingRule = rules.SpacingRule

// All that a dietitian says about her kitchen and her cycle.
pub data Description {
  days: Days,
  days_per_week: Days = 7,
  meals: List<Meal>,
  allergens: List<Text> = [],
  tags: List<Text> = [],
  equipment: List<Text> = [],
  ingredients: Map<Text, Food> = Map(),
  dishes: Map<Text, Dish>,
  limits: List<LimitRule> = [],
  spacings: List<SpacingRule> = [],
  pins: List<Pin> = [],
}

Description is Json { null_is_none = false }

pub data Violation { rule: Text, detail: Text }

pub type Verdict =
  | valid
  | misfilled(List<Text>)  // Its gaps and misplaced dishes. The rules weren't checked.
  | broken(List<Violation>)

pub type Outcome =
  | solved(List<Serving>)
  | impossible(Clash)
  | out_of_time  // There may or may not be a menu.

// The names of rules that no menu can keep together. If the clash is minimal, all of them are
// needed. Otherwise time ran out while it was being narrowed down.
pub data Clash {
  rules: List<Text>,
  needed: List<Text>,  // For each of these, a menu was found that keeps all the other rules.
  is_minimal: Bool,
}

pub type RevisionOutcome =
  | revised(Revision)
  | impossible(Clash)
  | out_of_time  // There may or may not be a revision.

pub data Revision {
  menu: List<Serving>,
  changes: List<Change>,  // These turn the menu in use into this one.
  new_servings: Int,
  is_fewest: Bool,  // If not, time ran out, and a menu with fewer may exist.
}

// Unless the days were swapped, this says what `check` would find wrong if they were.
pub type SwapOutcome = swapped(List<Serving>) | misfilled(List<Text>) | broken(List<Violation>)

// A description whose names and numbers all make sense. Its rules may still clash.
pub type Plan {
  pub readonly description: ProofOnly<Description>,
  layout: Layout,
  rules: List<NamedRule>,
}
  claim is_layout_of(@description, @layout)
  claim are_translations(@description, @layout, @rules, rules_of(@description))
  claim @rules.all_distinct(named => named.name)
  claim every rule in rules_of(@description) { has_recipes_for(@description, rule) }
  claim not @description.dishes.has("")

// An unknown field is refused, since a misspelled one would drop an allergen or a bound. So is a
// null, which is why each part of a description says `null_is_none = false`.
pub fn Plan.from_json(text: [u8]) -> Plan fails Mistake {
  description = json.decode_strict<Description>(text) catch e { fail json_mistake(e, text) }
  Plan(description)
}

// The error's own text is meant for a log, so it hides the names of dishes and ingredients.
fn json_mistake(error: json.Error, text: [u8]) -> Mistake {
  message = error.public_message()
  offset = error.offset else return Mistake { message }
  line = "line {1 + text[..offset].count(byte => byte == '\n')}"

  // The message for a syntax error or an unknown field already has the line.
  Mistake { message: if message.contains(line) { message } else { "{line}: {message}" } }
}

pub fn Plan.new(description: Description) -> Plan fails Mistake {
  claim if succeeds { identical(result.description, description) }
  claim if description.days > 1000 or description.dishes.size > 2000 { fails }

  check_size(description.days, max_days, "days")
  check_size(description.dishes.size, max_dishes, "dishes")

  // In a menu, an empty dish marks a gap.
  if description.dishes.has("") { fail Mistake { message: "a dish's name is empty" } }

  vocabulary = Vocabulary {
    allergens: description.allergens,
    tags: description.tags,
    equipment: description.equipment,
  }

  layout = Layout(
    Kitchen(vocabulary, description.ingredients, description.dishes),
    Calendar(description.days, description.days_per_week, description.meals),
  )

  written = description.written_rules()
  var named = List<NamedRule>()
  for rule in written { named.push(translate(layout, rule, proof_only(description))) }

  check_names_differ(named.map(rule => rule.name))
  for rule in written {
    layout.check_recipes(rule)
    proof every_menu_has_recipes(description, layout, rule)
  }

  Plan { description: proof_only(description), layout, rules: named }
}

fn check_size(size: Int, most: Int, field: Str) {
  if size > most {
    fail Mistake {
      message: "there are {size.with_commas()} {field}, but a description may have at most {most.with_commas()}",
    }
  }
}

fn Description.written_rules(self) -> List<WrittenRule> {
  claim identical(result, rules_of(self))

  var written: List<WrittenRule> = [:no_dish_twice]
  written.append(@limits.map(limit => WrittenRule.limit(limit)))
  written.append(@spacings.map(spacing => WrittenRule.spacing(spacing)))
  written.append(@pins.map(pin => WrittenRule.pin(pin)))
  written
}

fn translate(layout: Layout, rule: WrittenRule, description: ProofOnly<Description>) -> NamedRule {
  proved require is_layout_of(description, layout)
  claim if succeeds {
    result.name == name_of(rule) and translates(description, layout, result.rule, rule)
  }

  match rule {
    :no_dish_twice => layout.no_dish_twice()
    :limit(limit) => layout.limit(limit)
    :spacing(spacing) => layout.spacing(spacing)
    :pin(pin) => layout.pin(pin)
  }
}

// A clash is reported by its rules' names, so those have to be distinct.
fn check_names_differ(names: [Text]) {
  claim if succeeds { names.all_distinct(name => name) }

  var seen = Set<Text>()
  for name in names {
    if seen.has(name) {
      fail Mistake { message: "the rule \"{name}\" is there twice" }
    }

    seen.add(name)
  }
}

// The length of the cycle.
pub fn Plan.days(self) -> Days { @layout.calendar.days }

// Reports on each dish, in the order that they were described.
pub fn Plan.allergen_reports(self) -> List<AllergenReport> {
  claim result.size == @description.dishes.size
    and every at, dish in @description.dishes.entry_list() {
      is_report_of(@description.ingredients, dish.key, food_of(dish.value), result[at])
    }

  @layout.kitchen.allergen_reports()
}

// Builds a menu. Another seed usually gives another one.
pub fn Plan.solve(self, time_limit: Duration, seed: u64 = 1) -> Outcome uses Clock {
  claim if result is :solved(menu) { is_valid_menu(@description, menu) }
  claim if result is :impossible(clash) { is_clash(@description, clash.rules) }
  claim if result is :impossible(clash) { are_needed(@description, clash.needed, clash.rules) }

  start = Clock.monotonic()
  @solve_until(() => Clock.monotonic() - start >= time_limit, seed)
}

// Solves with no clock. It asks `should_stop` often, so that the caller can cancel it, and doesn't
// ask again once the answer has been true.
pub fn Plan.solve_until(self, should_stop: fn() -> Bool, seed: u64 = 1) -> Outcome {
  claim if result is :solved(menu) { is_valid_menu(@description, menu) }
  claim if result is :impossible(clash) { is_clash(@description, clash.rules) }
  claim if result is :impossible(clash) { are_needed(@description, clash.needed, clash.rules) }

  var latch = Latch()
  @find_outcome(seed, () => latch.ask(should_stop))
}

// Mends a menu that's in use, with as few new servings as possible. That menu may have any fault,
// and a serving with an empty dish is taken as a gap. The kept days stay as they are, and it fails
// if one of them is outside the cycle, or doesn't fill its meals.
pub fn Plan.revise(
  self,
  in_use: [Serving],
  kept: [Day],
  time_limit: Duration,
  seed: u64 = 1,
) -> RevisionOutcome fails Mistake uses Clock {
  claim if succeeds and is_valid_menu(@description, servings_in(in_use)) {
    result is :revised(revision) and is_permutation(revision.menu, servings_in(in_use))
  }

  claim if succeeds and result is :revised(revision) {
    is_true_revision(@description, servings_in(in_use), kept, revision)
  }

  claim if succeeds and result is :impossible(clash) {
    is_revision_clash(@description, servings_in(in_use), kept, clash)
  }

  start = Clock.monotonic()
  @revise_until(in_use, kept, () => Clock.monotonic() - start >= time_limit, seed)
}

// Revises with no clock, and asks `should_stop` as `solve_until` does.
pub fn Plan.revise_until(
  self,
  in_use: [Serving],
  kept: [Day],
  should_stop: fn() -> Bool,
  seed: u64 = 1,
) -> RevisionOutcome fails Mistake {
  claim if succeeds and is_valid_menu(@description, servings_in(in_use)) {
    result is :revised(revision) and is_permutation(revision.menu, servings_in(in_use))
  }

  claim if succeeds and result is :revised(revision) {
    is_true_revision(@description, servings_in(in_use), kept, revision)
  }

  claim if succeeds and result is :impossible(clash) {
    is_revision_clash(@description, servings_in(in_use), kept, clash)
  }

  request = @request(in_use, kept)
  var latch = Latch()
  @find_revision(request, seed, () => latch.ask(should_stop))
}

// Exchanges the servings of two days, and lists the menu in `solve`'s order. Dishes that share a
// course keep their order. Like any other menu, it's only given if it passes `check`. It fails if a
// day is outside the cycle, or if the two are the same.
pub fn Plan.swap(self, menu: [Serving], a: Day, b: Day) -> SwapOutcome fails Mistake {
  spec wanted = with_days_exchanged(menu, a, b)

  claim fails == (a == b or a > @description.days or b > @description.days)
  claim if succeeds {
    (result is :swapped(_)) == is_valid_menu(@description, wanted)
  }

  claim if succeeds {
    (result is :misfilled(_)) == not fills_meals(@description, wanted)
  }

  claim if succeeds and result is :swapped(given) {
    is_permutation(given, wanted) and is_valid_menu(@description, given)
  }

  // Each rule that would be broken is named, and no rule that would be kept.
  claim if succeeds and result is :broken(violations) {
    every rule in rules_of(@description) {
      violations.any(violation => violation.rule == name_of(rule))
        == not keeps_rule(@description, rule, wanted)
    }
  }

  check_days([a, b], @layout.calendar.days, "the swap")
  if a == b { fail Mistake { message: "the swap names day {a} twice" } }

  swapped = menu.map(serving => after_swap(serving, a, b))
  match @check(swapped) {
    :valid => {
      ordered = in_order(@layout.calendar.places, swapped)
      proof any_order_is_valid(@description, swapped, ordered)
      :swapped(ordered)
    }
    :misfilled(faults) => :misfilled(faults)
    :broken(violations) => :broken(violations)
  }
}

// What a swap makes of one serving, so that a caller can move whatever goes with it, such as a
// note.
pub fn after_swap(serving: Serving, a: Day, b: Day) -> Serving {
  claim result == exchanged(serving, a, b)

  day = if serving.day == a { b } else if serving.day == b { a } else { serving.day }
  Serving { ..serving, day }
}

// Checks a menu, whose servings may be in any order.
pub fn Plan.check(self, servings: [Serving]) -> Verdict {
  claim (result is :valid) == is_valid_menu(@description, servings)
  claim (result is :misfilled(_)) == not fills_meals(@description, servings)

  // Each rule that's broken is named, and nothing else is.
  claim if result is :broken(violations) {
    every rule in rules_of(@description) {
      violations.any(violation => violation.rule == name_of(rule))
        == not keeps_rule(@description, rule, servings)
    }
  }

  claim if result is :broken(violations) {
    every violation in violations {
      any rule in rules_of(@description) { violation.rule == name_of(rule) }
    }
  }

  faults = @faults(@layout.calendar.places, servings)
  if not faults.is_empty() { return :misfilled(faults) }
  ordered = in_order(@layout.calendar.places, servings)

  menu = @numbered(ordered)
  proof rules_agree(self, menu, ordered, servings)
  violations = @violations(menu)
  if violations.is_empty() { :valid } else { :broken(violations) }
}
