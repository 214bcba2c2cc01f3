// Why each rule's requirements hold of a menu in numbers just when the rule holds of its servings.
part of rules

// The amounts are 1 for this dish, and 0 for each of the others.
spec fn counts_only(amounts: [Int], dish: Int, dish_count: Int) -> Bool {
  amounts.size == dish_count
    and every other in 0..dish_count { amounts[other] == Int(other == dish) }
}

proof fn sum_counts_dish(slots: [Int], amounts: [Int], dish: Int, menu: [Int]) {
  require counts_only(amounts, dish, amounts.size), 0 <= dish < amounts.size
  claim sum_over(slots, amounts, menu) == slots.count(slot => menu.get(slot) == dish)
}

proof fn pin_is_translated(
  layout: Layout,
  pin: Pin,
  scope: Scope,
  dish: Int,
  total: Total,
  menu: [Int],
  servings: [Serving],
) {
  require layout.spells(menu, servings)
  require 0 <= dish < layout.kitchen.entries.size and layout.kitchen.entries[dish].name == pin.dish
  require every place in layout.calendar.places {
    is_covered(scope, place) == is_pinned(pin, place)
  }

  require total.slots == slots_covered(scope, layout.calendar.places)
  require counts_only(total.amounts.value, dish, layout.kitchen.entries.size)
  require total.at_least == 1, total.at_most is none
  claim is_within(total, menu) == keeps_pin(pin, servings)

  sum_counts_dish(total.slots, total.amounts.value, dish, menu)
  prove every slot in 0..menu.size {
    total.slots.has(slot) == is_pinned(pin, place_of(servings[slot]))
  }

  prove every slot in 0..menu.size { (menu[slot] == dish) == (servings[slot].dish == pin.dish) }
}

spec fn times_served(slots: [Int], dish: Int, menu: [Int]) -> Int {
  slots.count(slot => menu.get(slot) == dish)
}

spec fn are_different(slots: [Int], menu: [Int]) -> Bool {
  every dish: Int { times_served(slots, dish, menu) <= 1 }
}

spec fn Layout.offers(self, slot: Int, dish: Int) -> Bool {
  0 <= slot < @choices.size and @choices[slot].value.has(dish)
}

proof fn served_only_where_offered(layout: Layout, slots: [Int], dish: Int, menu: [Int]) {
  require fills(layout.choices, menu)
  claim times_served(slots, dish, menu)
    == times_served(slots.filter(slot => layout.offers(slot, dish)), dish, menu)
}

proof fn meals_are_different(layout: Layout, meals: [Period], menu: [Int], servings: [Serving]) {
  require layout.spells(menu, servings)
  require layout.calendar.are_periods_of(range_list(0, menu.size), :meal, meals)
  claim has_no_dish_twice(servings) == every meal in meals { are_different(meal.slots, menu) }

  prove every meal in meals {
    every slot in meal.slots {
      0 <= slot < menu.size
        and times_served(meal.slots, menu[slot], menu) == repeats(servings, servings[slot])
    }
  } by {
    repeats_in_meal(layout, meal.slots, slot, menu, servings)
  }

  prove if has_no_dish_twice(servings) {
    every meal in meals { are_different(meal.slots, menu) }
  }

  prove if every meal in meals { are_different(meal.slots, menu) } {
    every slot in 0..menu.size { repeats(servings, servings[slot]) <= 1 }
  }
}

proof fn repeats_in_meal(layout: Layout, meal: [Int], slot: Int, menu: [Int], servings: [Serving]) {
  require layout.spells(menu, servings)
  require layout.calendar.is_period_of(range_list(0, menu.size), :meal, meal), meal.has(slot)
  claim 0 <= slot < menu.size
    and times_served(meal, menu[slot], menu) == repeats(servings, servings[slot])

  prove 0 <= slot < menu.size and layout.calendar.are_together(:meal, meal[0], slot)

  (serving, dish, first) = (servings[slot], menu[slot], meal[0])
  count_by_slot(
    servings,
    other => is_repeat(serving, other),
    other => layout.calendar.are_together(:meal, first, other),
    other => menu.get(other) == dish,
  )
}

proof fn count_by_slot(
  servings: [Serving],
  counts: fn(Serving) -> Bool,
  is_listed: fn(Int) -> Bool,
  slot_counts: fn(Int) -> Bool,
) {
  require every slot in 0..servings.size {
    counts(servings[slot]) == (is_listed(slot) and slot_counts(slot))
  }

  claim servings.count(counts) == range_list(0, servings.size).filter(is_listed).count(slot_counts)

  if servings.size > 0 {
    count_by_slot(servings[..servings.size - 1], counts, is_listed, slot_counts)
  }
}
