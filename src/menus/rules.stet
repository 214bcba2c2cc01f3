// The rules that a dietitian writes, and their translation into a problem's requirements.
part lemmas/rules

import json { Json }
import ./calendar {
  Calendar, Day, DayList, Per, Period, Place, Scope, Serving, is_covered, share_a_period,
  slots_covered,
}
import ./kitchen { Entry, Kitchen, Names, Selection }
import ./meaning {
  Cookbook, amount_of, are_similar, could_apply, finest_places, has_no_dish_twice, has_recipe,
  in_fine_units, is_in_bounds, is_picked, is_pinned, is_repeat, keeps_limit, keeps_pin,
  keeps_spacing, name_of, needs_recipe, period_total, place_of, repeats, scope_of, stay_apart,
  suits,
}
import ./mistake { Mistake, check_declared }
import ./pantry { Amount }
import ./problem {
  Amounts, Choices, Days, Requirement, Rule, Slot, Spacing, Total, amount_at, fills, is_spaced,
  is_within, keeps, meets, sum_over,
}
import ./quantity { Quantity, in_finer_units }

pub type Measure = servings | equipment(Text) | ingredient(Text)

// Bounds what the selected dishes add up to in each period.
pub data LimitRule {
  name: Text,
  of: Measure = :servings,
  dishes: Selection = Selection {},
  per: Per,
  at_least: Amount? = none,
  at_most: Amount? = none,
  days: DayList? = none,
  meals: Names? = none,
  courses: Names? = none,
}

LimitRule is Json { null_is_none = false }

// Keeps the selected dishes apart. Neighboring days are 1 apart.
pub data SpacingRule {
  name: Text,
  dishes: Selection = Selection {},
  days_apart: Days,
  each_dish: Bool = false,  // Keep each dish only from itself, and not from the others.
  meals: Names? = none,
  courses: Names? = none,
}

SpacingRule is Json { null_is_none = false }

// Has a dish served on a day.
pub data Pin { dish: Text, day: Day, meal: Text? = none, course: Text? = none }

Pin is Json { null_is_none = false }

pub type WrittenRule = no_dish_twice | limit(LimitRule) | spacing(SpacingRule) | pin(Pin)

// A rule in numbers, with what it takes to say how a menu breaks it.
pub data NamedRule {
  name: Text,
  rule: Rule,
  subjects: List<Text>,  // What each requirement is about, such as "day 3".
  places: Size = 0,      // Its totals are counted in units of 10^-places.
}

pub fn NamedRule.shown(self, total: Int) -> Text { "{Quantity.from_units(total, @places)}" }

// No total may be able to pass this, so that the solver can add and subtract a few of them.
const largest_total = 1 << 60

// The dishes and the slots, which every rule is read against.
pub type Layout {
  pub readonly kitchen: Kitchen,
  pub readonly calendar: Calendar,
  pub readonly choices: List<Choices>,
  only: List<Amounts>,  // For each dish, the amounts that count just that one.
}
  claim are_choices_of(@kitchen.entries, @calendar.places, @choices)
  claim @only.size == @kitchen.entries.size
    and every dish, amounts in @only { counts_only(amounts.value, dish, @only.size) }

// Each slot's choices are just the dishes that suit its place, once each.
pub spec fn are_choices_of(entries: [Entry], places: [Place], choices: [Choices]) -> Bool {
  choices.size == places.size
    and every slot, dishes in choices { are_suited(entries, places[slot], dishes.value) }
}

spec fn are_suited(entries: [Entry], place: Place, dishes: [Int]) -> Bool {
  every dish: Int {
    dishes.count_of(dish) == Int(0 <= dish < entries.size and suits(entries[dish].dish, place))
  }
}

pub spec fn Layout.cookbook(self) -> Cookbook {
  Cookbook { ingredients: @kitchen.pantry.ingredients, dishes: @kitchen.dishes }
}

// The serving is at a place on the menu, and its dish suits that place.
pub spec fn Layout.can_serve(self, serving: Serving) -> Bool {
  @calendar.places.has(place_of(serving)) and any entry in @kitchen.entries {
    entry.name == serving.dish and suits(entry.dish, place_of(serving))
  }
}

// The servings are this menu, written out in names.
pub spec fn Layout.spells(self, menu: [Int], servings: [Serving]) -> Bool {
  fills(@choices, menu) and servings.size == menu.size and every slot, serving in servings {
    place_of(serving) == @calendar.places[slot]
      and 0 <= menu[slot] < @kitchen.entries.size
      and serving.dish == @kitchen.entries[menu[slot]].name
  }
}

pub fn Layout.new(take kitchen: Kitchen, take calendar: Calendar) -> Layout {
  claim if succeeds {
    identical(result.kitchen, old kitchen) and identical(result.calendar, old calendar)
  }

  scopes = kitchen.entries.map(entry => Scope.of_dish(entry.dish))
  for dish, scope in scopes {
    calendar.check_scope(scope, "the dish \"{kitchen.entries[dish].name}\"")
  }

  var choices = List<Choices>()
  for slot, place in calendar.places {
    invariant are_choices_of(kitchen.entries, calendar.places[..slot], choices)

    var dishes = List<Int>()
    for dish, scope in scopes {
      invariant are_suited(kitchen.entries[..dish], place, dishes)

      if scope.covers(place) { dishes.push(dish) }
    }

    if dishes.is_empty() { fail Mistake { message: "no dish can be served as {place}" } }
    choices.push(Frozen.of(dishes))
  }

  only = List.filled_by(scopes.size, dish => {
    Frozen.of(List.filled_by(scopes.size, other => Int(other == dish)))
  })

  Layout { kitchen, calendar, choices, only }
}

pub fn Layout.limit(self, limit: LimitRule) -> NamedRule {
  claim if succeeds { result.name == limit.name }
  claim every menu: [Int] {
    every servings: [Serving] {
      if succeeds and @spells(menu, servings) {
        keeps(result.rule, menu)
          == keeps_limit(@cookbook(), @calendar.days_per_week, limit, servings)
      }
    }
  }

  user = "the rule \"{limit.name}\""
  match (limit.at_least, limit.at_most) {
    (none, none) => fail Mistake { message: "{user} needs at_least or at_most" }
    (some(least), some(most)) if least > most => fail Mistake {
      message: "{user} has at_least above at_most",
    }
    else => {}
  }

  slots =
    @calendar.slots_in(Scope { days: limit.days, meals: limit.meals, courses: limit.courses }, user)
  (total, places) = @whole_total(limit, slots, user)
  periods = @calendar.periods(slots, limit.per, user)
  for period in periods {
    @check_total_fits(total.amounts.value, period.slots, places, user)
  }

  requirements = periods.map(period => Requirement.total(@total_over(total, period.slots)))
  prove every menu: [Int] {
    every servings: [Serving] {
      if @spells(menu, servings) {
        requirements.all(requirement => meets(requirement, menu))
          == keeps_limit(@cookbook(), @calendar.days_per_week, limit, servings)
      }
    }
  } by {
    limit_is_translated(self, limit, total, places, periods, menu, servings)
  }

  NamedRule {
    name: limit.name,
    rule: Rule { requirements },
    subjects: periods.map(period => period.name),
    places,
  }
}

// The limit as one total, in whole units of 10^-places. Returns it, and those places.
fn Layout.whole_total(self, limit: LimitRule, slots: [Int], user: Str) -> (Total, Size) {
  claim if succeeds { @is_scaled(limit, result.0, result.1) }

  spec finest = finest_places(@cookbook())
  quantities = @quantities(limit.of, limit.dishes, user)
  least = limit.at_least.map(amount => quantity_of(amount))
  most = limit.at_most.map(amount => quantity_of(amount))
  var places = max(least?.places else 0, most?.places else 0)
  for quantity in quantities { places = max(places, quantity.places) }

  var amounts = List<Int>()
  for at, quantity in quantities {
    invariant amounts.size == at
      and every dish, count in amounts { count == quantities[dish].in_units(places) }

    amounts.push(units(quantity, places, user))
  }

  total = Total {
    slots,
    amounts: Frozen.of(amounts),
    at_least: least.map(quantity => units(quantity, places, user)),
    at_most: most.map(quantity => units(quantity, places, user)),
  }

  prove every dish, quantity in quantities {
    total.amounts.value[dish] * pow10(finest - places) == quantity.in_units(finest)
  } by {
    in_finer_units(quantity, places, finest)
  }

  proof {
    if least is some(quantity) { in_finer_units(quantity, places, finest) }
    if most is some(quantity) { in_finer_units(quantity, places, finest) }
  }

  (total, places)
}

fn quantity_of(amount: Amount) -> Quantity {
  claim result.places <= 6
  claim every places: Int {
    if places >= 6 { result.in_units(places) == amount.units * pow10(places - 6) }
  } by {
    in_finer_units(result, 6, places)
  }

  Quantity.from_amount(amount)
}

fn Layout.total_over(self, total: Total, slots: [Int]) -> Total {
  claim every menu: [Int] {
    if fills(@choices, menu) {
      is_within(result, menu) == is_within_over(total, slots, menu)
    }
  } by {
    only_offered_slots_add(self, slots, total.amounts.value, menu)
  }

  Total {
    slots: @slots_offering(total.amounts, slots),
    amounts: total.amounts,
    at_least: total.at_least,
    at_most: total.at_most,
  }
}

// What each dish adds to a limit.
fn Layout.quantities(self, measure: Measure, selection: Selection, user: Str) -> List<Quantity> {
  claim if succeeds {
    result.size == @kitchen.entries.size and every dish, entry in @kitchen.entries {
      is_fine(@cookbook(), result[dish], amount_of(@cookbook(), measure, selection, entry.name))
    }
  }

  match measure {
    :servings => {}
    :equipment(name) => check_declared([name], @kitchen.vocabulary.equipment, "equipment", user)
    :ingredient(name) =>
      check_declared([name], @kitchen.pantry.ingredients.keys(), "ingredient", user)
  }

  picked = @kitchen.select(selection, user)
  List.filled_by(picked.size, dish => {
    if not picked[dish] { return Quantity.whole(0) }
    entry = @kitchen.entries[dish]
    match measure {
      :servings => Quantity.whole(1)
      :equipment(name) => quantity_of(entry.dish.equipment.get(name) else Amount(0))
      :ingredient(name) => entry.contents.get(name) else Quantity.whole(0)
    }
  })
}

fn units(quantity: Quantity, places: Size, user: Str) -> Int {
  claim if succeeds { result == quantity.in_units(places) }

  if quantity.to_units(places) is some(count) and count <= largest_total { return count }
  fail too_many_digits(quantity, places, user)
}

// Adds up the largest amount that each of these slots could have.
fn Layout.check_total_fits(self, amounts: [Int], slots: [Int], places: Size, user: Str) {
  var sum = 0
  for slot in slots {
    var largest = 0
    for dish in @choices[slot].value { largest = max(largest, amounts[dish]) }

    sum += largest
    if sum > largest_total {
      fail too_many_digits(Quantity.from_units(sum, places), places, user)
    }
  }
}

fn too_many_digits(quantity: Quantity, places: Size, user: Str) -> Mistake {
  Mistake {
    message: "{user} can't be added up exactly in 18 digits, since its amounts reach {quantity} and need {places} decimal places",
  }
}

pub fn Layout.spacing(self, spacing: SpacingRule) -> NamedRule {
  claim if succeeds { result.name == spacing.name }
  claim every menu: [Int] {
    every servings: [Serving] {
      if succeeds and @spells(menu, servings) {
        keeps(result.rule, menu) == keeps_spacing(@cookbook(), @calendar.days, spacing, servings)
      }
    }
  }

  user = "the rule \"{spacing.name}\""
  slots = @calendar.slots_in(Scope { meals: spacing.meals, courses: spacing.courses }, user)
  picked = @kitchen.select(spacing.dishes, user)
  groups = @groups(picked, spacing.each_dish)
  var requirements = List<Requirement>()
  for at, group in groups {
    invariant every menu: [Int] {
      if fills(@choices, menu) {
        requirements.all(requirement => meets(requirement, menu))
          == groups[..at].all(done => @is_apart(slots, done.value, spacing.days_apart, menu))
      }
    }

    requirements.push(:spacing(@kept_apart(slots, group, spacing.days_apart)))
  }

  prove every menu: [Int] {
    every servings: [Serving] {
      if @spells(menu, servings) {
        groups.all(group => @is_apart(slots, group.value, spacing.days_apart, menu))
          == keeps_spacing(@cookbook(), @calendar.days, spacing, servings)
      }
    }
  } by {
    spacing_is_translated(self, spacing, slots, picked, groups, menu, servings)
  }

  NamedRule {
    name: spacing.name,
    rule: Rule { requirements },
    subjects: groups.map(_ => "the cycle"),
  }
}

// The picked dishes as one group, or as a group each.
fn Layout.groups(self, picked: [Bool], each_dish: Bool) -> List<Amounts> {
  proved require picked.size == @kitchen.entries.size
  claim are_groups_of(picked, each_dish, result)

  if not each_dish { return [Frozen.of(picked.map(is_member => Int(is_member)))] }
  var groups = List<Amounts>()
  for dish, group in @only {
    invariant every each in groups {
      any done in 0..dish { picked[done] and counts_only(each.value, done, picked.size) }
    }

    invariant every done in 0..dish {
      not picked[done] or any each in groups { counts_only(each.value, done, picked.size) }
    }

    if picked[dish] { groups.push(group) }
  }

  groups
}

fn Layout.kept_apart(self, slots: [Int], group: Amounts, days_apart: Days) -> Spacing {
  proved require are_ascending(slots), every slot in slots { 0 <= slot < @choices.size }
  proved require group.value.size == @kitchen.entries.size
  claim every menu: [Int] {
    if fills(@choices, menu) {
      is_spaced(result, menu) == @is_apart(slots, group.value, days_apart, menu)
    }
  }

  offering = @slots_offering(group, slots)
  spacing = Spacing {
    slots: offering.map(index => Slot { index, day: @calendar.places[index].day - 1 }),
    group,
    days_apart,
    cycle_days: @calendar.days,
  }

  prove every menu: [Int] {
    if fills(@choices, menu) {
      is_spaced(spacing, menu) == @is_apart(slots, group.value, days_apart, menu)
    }
  } by {
    spaced_means_apart(self, offering, spacing, menu)
    prove @is_apart(offering, group.value, days_apart, menu)
      == @is_apart(slots, group.value, days_apart, menu)
  }

  spacing
}

// Refuses a rule on an ingredient that could apply to a dish with no recipe, since nothing says
// what's in such a dish.
pub fn Layout.check_recipes(self, rule: WrittenRule) {
  claim every serving: Serving {
    if succeeds and @can_serve(serving) and needs_recipe(@cookbook(), rule, serving) {
      has_recipe(@cookbook(), serving.dish)
    }
  }

  match rule {
    :limit(limit) => if limit.of is :ingredient(_) or limit.dishes.containing is not none {
      scope = Scope { days: limit.days, meals: limit.meals, courses: limit.courses }
      @check_recipes_in(scope, limit.dishes, "the rule \"{limit.name}\"")
    }
    :spacing(spacing) => if spacing.dishes.containing is not none {
      scope = Scope { meals: spacing.meals, courses: spacing.courses }
      @check_recipes_in(scope, spacing.dishes, "the rule \"{spacing.name}\"")
    }
    :no_dish_twice | :pin(_) => {}
  }
}

fn Layout.check_recipes_in(self, scope: Scope, selection: Selection, user: Str) {
  claim every serving: Serving {
    if succeeds and @can_serve(serving) and could_apply(@cookbook(), scope, selection, serving) {
      has_recipe(@cookbook(), serving.dish)
    }
  }

  picked = @kitchen.select(Selection { ..selection, containing: none }, user)
  var unknown = List<Text>()
  for dish, entry in @kitchen.entries {
    if picked[dish]
        and entry.dish.ingredients.is_empty()
        and @calendar.has_place_for(entry.dish, scope) {
      unknown.push("\"{entry.name}\"")
    }
  }

  if not unknown.is_empty() {
    fail Mistake {
      message: "{user} names an ingredient, but no ingredients are listed for {unknown.join(", ")}",
    }
  }
}

pub fn Layout.pin(self, pin: Pin) -> NamedRule {
  claim if succeeds { result.name == name_of(:pin(pin)) }
  claim every menu: [Int] {
    every servings: [Serving] {
      if succeeds and @spells(menu, servings) {
        keeps(result.rule, menu) == keeps_pin(pin, servings)
      }
    }
  }

  var scope = Scope { days: [pin.day] }
  if pin.meal is some(meal) { scope.meals = [meal] }
  if pin.course is some(course) { scope.courses = [course] }

  user = "the pin on {pin.place()}"
  dish = @kitchen.find_dish(pin.dish)
    else fail Mistake { message: "{user} names the dish \"{pin.dish}\", which isn't declared" }
  total = Total { slots: @calendar.slots_in(scope, user), amounts: @only[dish], at_least: 1 }
  prove every menu: [Int] {
    every servings: [Serving] {
      if @spells(menu, servings) { is_within(total, menu) == keeps_pin(pin, servings) }
    }
  } by {
    pin_is_translated(self, pin, scope, dish, total, menu, servings)
  }

  NamedRule {
    name: "{pin.dish} is pinned to {pin.place()}",
    rule: Rule { requirements: [:total(total)] },
    subjects: [pin.place()],
  }
}

fn Pin.place(self) -> Text {
  var place = "day {@day}"
  if @meal is some(meal) { place += " {meal}" }
  if @course is some(course) { place += " {course}" }
  place
}

// Has all of a day's servings served again. If they fill its meals, that leaves room for no others.
pub fn Layout.kept_day(self, day: Day, in_use: [Serving]) -> Rule {
  claim every menu: [Int] {
    every servings: [Serving] {
      if @spells(menu, servings) { keeps(result, menu) == serves_again(in_use, day, servings) }
    }
  }

  slots =
    List.filled_by(@choices.size, slot => slot).filter(slot => @calendar.places[slot].day == day)
  prove slots == @slots_on(day)
  ordered = in_use.filter(serving => serving.day == day)
  var requirements = List<Requirement>()
  for at, serving in ordered {
    invariant every menu: [Int] {
      every servings: [Serving] {
        if @spells(menu, servings) {
          requirements.all(requirement => meets(requirement, menu))
            == ordered[..at].all(done => servings.count_of(done) >= ordered.count_of(done))
        }
      }
    }

    requirements.push(
      :total(@served_again(serving, ordered.count(other => other == serving), slots))
    )
  }

  Rule { requirements }
}

fn Layout.served_again(self, serving: Serving, times: Int, day_slots: [Int]) -> Total {
  proved require day_slots == @slots_on(serving.day)
  claim every menu: [Int] {
    every servings: [Serving] {
      if @spells(menu, servings) {
        is_within(result, menu) == (servings.count_of(serving) >= times)
      }
    }
  }

  dish = @kitchen.find_dish(serving.dish) else panic("a kept day's dishes are known")
  slots = day_slots.filter(slot => @calendar.places[slot] == serving.place())
  prove every menu: [Int] {
    every servings: [Serving] {
      if @spells(menu, servings) {
        sum_over(slots, @only[dish].value, menu) == servings.count_of(serving)
      }
    }
  } by {
    serving_is_counted(self, serving, dish, slots, menu, servings)
  }

  Total { slots, amounts: @only[dish], at_least: times }
}

// Every plan has this rule, since two of the same dish aren't a choice.
pub fn Layout.no_dish_twice(self) -> NamedRule {
  claim result.name == name_of(:no_dish_twice)
  claim every menu: [Int] {
    every servings: [Serving] {
      if @spells(menu, servings) { keeps(result.rule, menu) == has_no_dish_twice(servings) }
    }
  }

  meals = @calendar.meals()
  var requirements = List<Requirement>(), subjects = List<Text>()
  for at, meal in meals {
    invariant every menu: [Int] {
      if fills(@choices, menu) {
        requirements.all(requirement => meets(requirement, menu))
          == meals[..at].all(done => are_different(done.slots, menu))
      }
    }

    (once_each, dishes) = @once_each(meal.slots)
    requirements.append(once_each)
    for dish in dishes { subjects.push("{meal.name} ({@kitchen.entries[dish].name})") }
  }

  prove every menu: [Int] {
    every servings: [Serving] {
      if @spells(menu, servings) {
        has_no_dish_twice(servings) == meals.all(meal => are_different(meal.slots, menu))
      }
    }
  } by {
    meals_are_different(self, meals, menu, servings)
  }

  NamedRule { name: "No dish twice in one meal", rule: Rule { requirements }, subjects }
}

// Allows each dish once in these slots. Returns the requirements, and the dish that each is about.
fn Layout.once_each(self, slots: [Int]) -> (List<Requirement>, List<Int>) {
  claim every menu: [Int] {
    if fills(@choices, menu) {
      result.0.all(requirement => meets(requirement, menu)) == are_different(slots, menu)
    }
  }

  slots_of = @slots_by_dish(slots)
  dishes = slots_of.keys().filter(dish => slots_of[dish].size >= 2)
  requirements = dishes.map(dish => Requirement.total(Total {
    slots: slots_of[dish],
    amounts: @only[dish],
    at_most: 1,
  }))

  prove every menu: [Int] {
    every at, dish in dishes {
      if fills(@choices, menu) {
        meets(requirements[at], menu) == (times_served(slots, dish, menu) <= 1)
      }
    }
  } by {
    sum_counts_dish(slots_of[dish], @only[dish].value, dish, menu)
  }

  prove every menu: [Int] {
    every dish: Int {
      if fills(@choices, menu) and not dishes.has(dish) { times_served(slots, dish, menu) <= 1 }
    }
  }

  (requirements, dishes)
}

fn Layout.slots_by_dish(self, slots: [Int]) -> Map<Int, List<Int>> {
  claim every dish: Int {
    (result.get(dish) else []) == slots.filter(slot => @offers(slot, dish))
  }

  var slots_of = Map<Int, List<Int>>()
  for slot in slots { add_slot(edit slots_of, @choices[slot].value, slot) }

  slots_of
}

fn add_slot(edit slots_of: Map<Int, List<Int>>, dishes: [Int], slot: Int) {
  proved require every dish: Int { dishes.count_of(dish) <= 1 }
  claim every dish: Int {
    (slots_of.get(dish) else [])
      == ((old slots_of).get(dish) else []) + if dishes.has(dish) { [slot] } else { [] }
  }

  for at, dish in dishes {
    invariant every other: Int {
      (slots_of.get(other) else [])
        == ((old slots_of).get(other) else []) + if dishes[..at].has(other) { [slot] } else { [] }
    }

    slots_of.get_or_insert(dish, []).push(slot)
  }
}

// Leaves out the slots in which every choice counts for nothing, which only slow the solver down.
fn Layout.slots_offering(self, amounts: Amounts, slots: [Int]) -> List<Int> {
  claim result == slots.filter(slot => @offers_any(slot, amounts.value))
  claim if are_ascending(slots) { are_ascending(result) }

  slots.filter(slot => @choices[slot].value.any(dish => amounts.value[dish] != 0))
}
