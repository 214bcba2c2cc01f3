// Builds and checks repeating cafeteria menus. This module is the library's interface.
//
// Write a Description, or read one from JSON, and make a Plan of it.
pub module

import json { Json }
import ./calendar { Calendar }
import ./checker { Breach }
import ./kitchen { Kitchen, Vocabulary }
import ./meaning
import ./mistake
import ./pantry
import ./problem { Problem, meets }
import ./rules { Layout, NamedRule }
import ./solver
import ./variety { Cycle, vary }

pub type AllergenReport = pantry.AllergenReport
pub type Amount = pantry.Amount
pub type Day = calendar.Day
pub type DayList = calendar.DayList
pub type Days = problem.Days
pub type Dish = kitchen.Dish
pub type Food = pantry.Food
pub type LimitRule = rules.LimitRule
pub type Meal = calendar.Meal
pub type Measure = rules.Measure
pub type Mistake = mistake.Mistake
pub type Names = kitchen.Names
pub type Per = calendar.Per
pub type Pin = rules.Pin
pub type Selection = kitchen.Selection
pub type Serving = meaning.Serving
pub type SpacingRule = rules.SpacingRule

// All that a dietitian says about her kitchen and her cycle.
pub data Description is Json {
  days: Days,
  days_per_week: Days = 7,
  meals: List<Meal>,
  allergens: List<Text> = [],
  tags: List<Text> = [],
  equipment: List<Text> = [],
  ingredients: Map<Text, Food> = Map(),
  dishes: Map<Text, Dish>,
  limits: List<LimitRule> = [],
  spacings: List<SpacingRule> = [],
  pins: List<Pin> = [],
}

pub data Violation { rule: Text, detail: Text }

pub type Verdict =
  | valid
  | misfilled(List<Text>)  // Its gaps and misplaced dishes. The rules weren't checked.
  | broken(List<Violation>)

pub type Outcome =
  | solved(List<Serving>)
  | impossible(Clash)
  | out_of_time  // There may or may not be a menu.

// The names of rules that no menu can keep together. If the clash is minimal, a menu can keep all
// but any one of them. Otherwise time ran out while it was being narrowed down.
pub data Clash { rules: List<Text>, is_minimal: Bool }

// A description whose names and numbers all make sense. Its rules may still clash.
pub type Plan { layout: Layout, rules: List<NamedRule> }

// An unknown field is refused, since a misspelled one would drop an allergen or a bound.
pub fn Plan.from_json(text: [u8]) -> Plan fails Mistake {
  description = json.decode_strict<Description>(text) catch e { fail Mistake { message: "{e}" } }
  Plan(description)
}

pub fn Plan.new(description: Description) -> Plan fails Mistake {
  vocabulary = Vocabulary {
    allergens: description.allergens,
    tags: description.tags,
    equipment: description.equipment,
  }

  layout = Layout(
    Kitchen(vocabulary, description.ingredients, description.dishes),
    Calendar(description.days, description.days_per_week, description.meals),
  )

  var named: List<NamedRule> = [layout.no_dish_twice()]
  for limit in description.limits { named.push(layout.limit(limit)) }
  for spacing in description.spacings { named.push(layout.spacing(spacing)) }
  for pin in description.pins { named.push(layout.pin(pin)) }

  // A clash is reported by its rules' names, so those have to be distinct.
  var names = Set<Text>()
  for rule in named {
    if names.has(rule.name) {
      fail Mistake { message: "the rule \"{rule.name}\" is there twice" }
    }

    names.add(rule.name)
  }

  Plan { layout, rules: named }
}

pub fn Plan.allergen_reports(self) -> List<AllergenReport> { @layout.kitchen.allergen_reports() }

// Builds a menu. Another seed usually gives another one.
pub fn Plan.solve(self, time_limit: Duration, seed: u64 = 1) -> Outcome uses Clock {
  start = Clock.monotonic()
  @solve_until(() => Clock.monotonic() - start >= time_limit, seed)
}

// Solves with no clock. It asks `should_stop` often, so that the caller can cancel it.
pub fn Plan.solve_until(self, should_stop: fn() -> Bool, seed: u64 = 1) -> Outcome {
  whole = Problem { choices: @layout.choices, rules: @rules.map(named => named.rule) }
  match solver.solve(whole, seed, should_stop) {
    :solved(menu) => {
      days = @layout.calendar.places.map(place => place.day)
      :solved(
        @servings(vary(whole, Cycle { days, length: @layout.calendar.days }, menu, should_stop))
      )
    }
    :impossible(clash) => :impossible(Clash {
      rules: clash.rules.map(index => @rules[index].name),
      is_minimal: clash.is_minimal,
    })
    :out_of_time => :out_of_time
  }
}

fn Plan.servings(self, menu: [Int]) -> List<Serving> {
  List.filled_by(menu.size, slot => {
    place = @layout.calendar.places[slot]
    dish = @layout.kitchen.entries[menu[slot]].name
    Serving { day: place.day, meal: place.meal, course: place.course, dish }
  })
}

// Checks a menu, whose servings may be in any order.
pub fn Plan.check(self, servings: [Serving]) -> Verdict {
  (slots, faults) = @place(servings)
  if not faults.is_empty() { return :misfilled(faults) }
  violations = @violations(slots.map(dish => dish else panic("a gap is a fault")))
  if violations.is_empty() { :valid } else { :broken(violations) }
}

// Puts each serving in a slot, and lists whatever keeps them from filling the slots exactly.
fn Plan.place(self, servings: [Serving]) -> (List<Int?>, List<Text>) {
  places = @layout.calendar.places
  var open = Map<calendar.Place, List<Int>>()
  for slot, place in reverse places { open.get_or_insert(place, []).push(slot) }

  var slots: List<Int?> = List.filled(places.size, none), faults = List<Text>()
  for serving in servings {
    place = calendar.Place { day: serving.day, meal: serving.meal, course: serving.course }
    edit free = open.get(place) else {
      faults.push("{place}: there's no such course to serve \"{serving.dish}\" in")
      continue
    }

    slot = free.pop() else {
      faults.push("{place}: \"{serving.dish}\" is one dish too many")
      continue
    }

    slots[slot] = @layout.kitchen.find_dish(serving.dish)
    match slots[slot] {
      none => faults.push("{place}: there's no dish called \"{serving.dish}\"")
      some(dish) => if not @layout.choices[slot].value.has(dish) {
        faults.push("{place}: \"{serving.dish}\" isn't a dish for that meal and course")
      }
    }
  }

  for place in places {
    if edit open.get(place) is some(free) and free.pop() is not none {
      faults.push("{place}: a dish is missing")
    }
  }

  (slots, faults)
}

fn Plan.violations(self, menu: [Int]) -> List<Violation> {
  claim result.is_empty() == every named in @rules { problem.keeps(named.rule, menu) }

  var violations = List<Violation>()
  for named in @rules {
    spec was_empty = violations.is_empty()
    for index, requirement in named.rule.requirements {
      invariant violations.is_empty()
        == (was_empty and every done in named.rule.requirements[..index] { meets(done, menu) })

      breach = checker.find_breach(requirement, menu) else continue
      violations.push(Violation { rule: named.name, detail: @explain(breach, named, index, menu) })
    }
  }

  violations
}

fn Plan.explain(self, breach: Breach, named: NamedRule, requirement: Int, menu: [Int]) -> Text {
  subject = named.subjects[requirement]
  match breach {
    :too_little(sum, least) =>
      "{subject} has {named.shown(sum)}, but needs at least {named.shown(least)}"
    :too_much(sum, most) =>
      "{subject} has {named.shown(sum)}, but may have at most {named.shown(most)}"
    :too_close(pairs) => pairs.map(pair => @explain_pair(pair, menu)).join("; ")
  }
}

fn Plan.explain_pair(self, pair: checker.ClosePair, menu: [Int]) -> Text {
  first = "{@layout.kitchen.entries[menu[pair.first.index]].name} on day {pair.first.day + 1}"
  second = "{@layout.kitchen.entries[menu[pair.second.index]].name} on day {pair.second.day + 1}"
  cycle = if pair.wraps { " of the next cycle" } else { "" }
  "{first} and {second}{cycle} are {pair.days_apart.with_noun("day", "days")} apart"
}
