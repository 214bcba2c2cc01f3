// The rules that a dietitian writes, and their translation into a problem's requirements.
import json { Json }
import ./calendar { Calendar, Day, DayList, Per, Scope }
import ./kitchen { Kitchen, Names, Selection }
import ./mistake { Mistake, check_declared }
import ./pantry { Amount }
import ./problem { Amounts, Choices, Days, Requirement, Rule, Slot, Spacing, Total }
import ./quantity { Quantity }

pub type Measure = servings | equipment(Text) | ingredient(Text)

// Bounds what the selected dishes add up to in each period.
pub data LimitRule is Json {
  name: Text,
  of: Measure = :servings,
  dishes: Selection = Selection {},
  per: Per,
  at_least: Amount? = none,
  at_most: Amount? = none,
  days: DayList? = none,
  meals: Names? = none,
  courses: Names? = none,
}

// Keeps the selected dishes apart. Neighboring days are 1 apart.
pub data SpacingRule is Json {
  name: Text,
  dishes: Selection = Selection {},
  days_apart: Days,
  each_dish: Bool = false,  // Keep each dish only from itself, and not from the others.
  meals: Names? = none,
  courses: Names? = none,
}

// Has a dish served on a day.
pub data Pin is Json { dish: Text, day: Day, meal: Text? = none, course: Text? = none }

// A rule in numbers, with what it takes to say how a menu breaks it.
pub data NamedRule {
  name: Text,
  rule: Rule,
  subjects: List<Text>,  // What each requirement is about, such as "day 3".
  places: Size = 0,      // Its totals are counted in units of 10^-places.
}

pub fn NamedRule.shown(self, total: Int) -> Text { "{Quantity.from_units(total, @places)}" }

// No total may be able to pass this, so that the solver can add and subtract a few of them.
const largest_total = 1 << 60

// The dishes and the slots, which every rule is read against.
pub type Layout {
  pub readonly kitchen: Kitchen,
  pub readonly calendar: Calendar,
  pub readonly choices: List<Choices>,
  only: List<Amounts>,  // For each dish, the amounts that count just that one.
}

pub fn Layout.new(take kitchen: Kitchen, take calendar: Calendar) -> Layout {
  scopes = kitchen.entries.map(entry => Scope.of_dish(entry.dish))
  for dish, scope in scopes {
    calendar.check_scope(scope, "the dish \"{kitchen.entries[dish].name}\"")
  }

  var choices = List<Choices>()
  for place in calendar.places {
    var dishes = List<Int>()
    for dish, scope in scopes {
      if scope.covers(place) { dishes.push(dish) }
    }

    if dishes.is_empty() { fail Mistake { message: "no dish can be served as {place}" } }
    choices.push(Frozen.of(dishes))
  }

  only = List.filled_by(scopes.size, dish => {
    Frozen.of(List.filled_by(scopes.size, other => Int(other == dish)))
  })

  Layout { kitchen, calendar, choices, only }
}

pub fn Layout.limit(self, limit: LimitRule) -> NamedRule {
  user = "the rule \"{limit.name}\""
  match (limit.at_least, limit.at_most) {
    (none, none) => fail Mistake { message: "{user} needs at_least or at_most" }
    (some(least), some(most)) if least > most => fail Mistake {
      message: "{user} has at_least above at_most",
    }
    else => {}
  }

  slots =
    @calendar.slots_in(Scope { days: limit.days, meals: limit.meals, courses: limit.courses }, user)
  quantities = @quantities(limit.of, limit.dishes, user)
  least = limit.at_least.map(amount => Quantity.from_amount(amount))
  most = limit.at_most.map(amount => Quantity.from_amount(amount))
  var places = max(least?.places else 0, most?.places else 0)
  for quantity in quantities { places = max(places, quantity.places) }

  amounts = Frozen.of(quantities.map(quantity => units(quantity, places, slots.size, user)))
  at_least = least.map(quantity => units(quantity, places, 1, user))
  at_most = most.map(quantity => units(quantity, places, 1, user))
  periods = @calendar.periods(slots, limit.per, user)
  requirements = periods.map(period => {
    Requirement.total(Total {
      slots: @slots_offering(amounts, period.slots),
      amounts,
      at_least,
      at_most,
    })
  })

  NamedRule {
    name: limit.name,
    rule: Rule { requirements },
    subjects: periods.map(period => period.name),
    places,
  }
}

// What each dish adds to a limit.
fn Layout.quantities(self, measure: Measure, selection: Selection, user: Str) -> List<Quantity> {
  match measure {
    :servings => {}
    :equipment(name) => check_declared([name], @kitchen.vocabulary.equipment, "equipment", user)
    :ingredient(name) =>
      check_declared([name], @kitchen.pantry.ingredients.keys(), "ingredient", user)
  }

  is_picked = @kitchen.select(selection, user)
  List.filled_by(is_picked.size, dish => {
    if not is_picked[dish] { return Quantity.whole(0) }
    entry = @kitchen.entries[dish]
    match measure {
      :servings => Quantity.whole(1)
      :equipment(name) => Quantity.from_amount(entry.dish.equipment.get(name) else Amount(0))
      :ingredient(name) => entry.contents.get(name) else Quantity.whole(0)
    }
  })
}

// Converts a quantity that may be added up this many times.
fn units(quantity: Quantity, places: Size, times: Int, user: Str) -> Int {
  if quantity.to_units(places) is some(count) and count <= largest_total / times { return count }
  fail Mistake {
    message: "{user} can't be added up exactly in 18 digits, since its amounts reach {quantity} and need {places} decimal places",
  }
}

pub fn Layout.spacing(self, spacing: SpacingRule) -> NamedRule {
  user = "the rule \"{spacing.name}\""
  slots = @calendar.slots_in(Scope { meals: spacing.meals, courses: spacing.courses }, user)
  is_picked = @kitchen.select(spacing.dishes, user)
  var groups = List<Amounts>()
  if spacing.each_dish {
    for dish, group in @only {
      if is_picked[dish] { groups.push(group) }
    }
  } else {
    groups.push(Frozen.of(is_picked.map(is_member => Int(is_member))))
  }

  requirements = groups.map(group => Requirement.spacing(Spacing {
    slots: @slots_offering(group, slots)
      .map(index => Slot { index, day: @calendar.places[index].day - 1 }),
    group,
    days_apart: spacing.days_apart,
    cycle_days: @calendar.days,
  }))

  NamedRule {
    name: spacing.name,
    rule: Rule { requirements },
    subjects: groups.map(_ => "the cycle"),
  }
}

pub fn Layout.pin(self, pin: Pin) -> NamedRule {
  var place = "day {pin.day}", scope = Scope { days: [pin.day] }
  if pin.meal is some(meal) {
    place += " {meal}"
    scope.meals = [meal]
  }

  if pin.course is some(course) {
    place += " {course}"
    scope.courses = [course]
  }

  user = "the pin on {place}"
  dish = @kitchen.find_dish(pin.dish)
    else fail Mistake { message: "{user} names the dish \"{pin.dish}\", which isn't declared" }
  total = Total { slots: @calendar.slots_in(scope, user), amounts: @only[dish], at_least: 1 }
  NamedRule {
    name: "{pin.dish} is pinned to {place}",
    rule: Rule { requirements: [:total(total)] },
    subjects: [place],
  }
}

// Every plan has this rule, since two of the same dish aren't a choice.
pub fn Layout.no_dish_twice(self) -> NamedRule {
  var requirements = List<Requirement>(), subjects = List<Text>()
  for meal in @calendar.meals() {
    var slots_of = Map<Int, List<Int>>()
    for slot in meal.slots {
      for dish in @choices[slot].value { slots_of.get_or_insert(dish, []).push(slot) }
    }

    for dish, slots in slots_of {
      if slots.size < 2 { continue }
      requirements.push(:total(Total { slots, amounts: @only[dish], at_most: 1 }))
      subjects.push("{meal.name} ({@kitchen.entries[dish].name})")
    }
  }

  NamedRule { name: "No dish twice in one meal", rule: Rule { requirements }, subjects }
}

// Leaves out the slots in which every choice counts for nothing, which only slow the solver down.
fn Layout.slots_offering(self, amounts: Amounts, slots: [Int]) -> List<Int> {
  slots.filter(slot => @choices[slot].value.any(dish => amounts.value[dish] != 0))
}
