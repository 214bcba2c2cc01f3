// Why each rule's requirements hold of a menu in numbers just when the rule holds of its servings.
part of rules

// The amounts are 1 for this dish, and 0 for each of the others.
spec fn counts_only(amounts: [Int], dish: Int, dish_count: Int) -> Bool {
  amounts.size == dish_count
    and every other in 0..dish_count { amounts[other] == Int(other == dish) }
}

proof fn sum_counts_dish(slots: [Int], amounts: [Int], dish: Int, menu: [Int]) {
  require counts_only(amounts, dish, amounts.size), 0 <= dish < amounts.size
  claim sum_over(slots, amounts, menu) == slots.count(slot => menu.get(slot) == dish)
}

proof fn pin_is_translated(
  layout: Layout,
  pin: Pin,
  scope: Scope,
  dish: Int,
  total: Total,
  menu: [Int],
  servings: [Serving],
) {
  require layout.spells(menu, servings)
  require 0 <= dish < layout.kitchen.entries.size and layout.kitchen.entries[dish].name == pin.dish
  require every place in layout.calendar.places {
    is_covered(scope, place) == is_pinned(pin, place)
  }

  require total.slots == slots_covered(scope, layout.calendar.places)
  require counts_only(total.amounts.value, dish, layout.kitchen.entries.size)
  require total.at_least == 1, total.at_most is none
  claim is_within(total, menu) == keeps_pin(pin, servings)

  sum_counts_dish(total.slots, total.amounts.value, dish, menu)
  prove every slot in 0..menu.size {
    total.slots.has(slot) == is_pinned(pin, place_of(servings[slot]))
  }

  prove every slot in 0..menu.size { (menu[slot] == dish) == (servings[slot].dish == pin.dish) }
}

spec fn times_served(slots: [Int], dish: Int, menu: [Int]) -> Int {
  slots.count(slot => menu.get(slot) == dish)
}

spec fn are_different(slots: [Int], menu: [Int]) -> Bool {
  every dish: Int { times_served(slots, dish, menu) <= 1 }
}

spec fn Layout.offers(self, slot: Int, dish: Int) -> Bool {
  0 <= slot < @choices.size and @choices[slot].value.has(dish)
}

proof fn meals_are_different(layout: Layout, meals: [Period], menu: [Int], servings: [Serving]) {
  require layout.spells(menu, servings)
  require layout.calendar.are_periods_of(range_list(0, menu.size), :meal, meals)
  claim has_no_dish_twice(servings) == every meal in meals { are_different(meal.slots, menu) }

  prove every meal in meals {
    every slot in meal.slots {
      0 <= slot < menu.size
        and times_served(meal.slots, menu[slot], menu) == repeats(servings, servings[slot])
    }
  } by {
    repeats_in_meal(layout, meal.slots, slot, menu, servings)
  }

  prove if has_no_dish_twice(servings) {
    every meal in meals { are_different(meal.slots, menu) }
  }

  prove if every meal in meals { are_different(meal.slots, menu) } {
    every slot in 0..menu.size { repeats(servings, servings[slot]) <= 1 }
  }
}

proof fn repeats_in_meal(layout: Layout, meal: [Int], slot: Int, menu: [Int], servings: [Serving]) {
  require layout.spells(menu, servings)
  require layout.calendar.is_period_of(range_list(0, menu.size), :meal, meal), meal.has(slot)
  claim 0 <= slot < menu.size
    and times_served(meal, menu[slot], menu) == repeats(servings, servings[slot])

  (serving, dish, first) = (servings[slot], menu[slot], meal[0])
  count_by_slot(
    servings,
    other => is_repeat(serving, other),
    other => layout.calendar.are_together(:meal, first, other),
    other => menu.get(other) == dish,
  )
}

proof fn count_by_slot(
  servings: [Serving],
  counts: fn(Serving) -> Bool,
  is_listed: fn(Int) -> Bool,
  slot_counts: fn(Int) -> Bool,
) {
  require every slot in 0..servings.size {
    counts(servings[slot]) == (is_listed(slot) and slot_counts(slot))
  }

  claim servings.count(counts) == range_list(0, servings.size).filter(is_listed).count(slot_counts)

  if servings.size > 0 {
    count_by_slot(servings[..servings.size - 1], counts, is_listed, slot_counts)
  }
}

spec fn Layout.offers_any(self, slot: Int, amounts: [Int]) -> Bool {
  0 <= slot < @choices.size
    and any dish in @choices[slot].value { 0 <= dish < amounts.size and amounts[dish] != 0 }
}

spec fn are_ascending(slots: [Int]) -> Bool {
  every j in 0..slots.size {
    every i in 0..j { slots[i] < slots[j] }
  }
}

spec fn are_groups_of(picked: [Bool], each_dish: Bool, groups: [Amounts]) -> Bool {
  (every group in groups { group.value.size == picked.size })
    and if each_dish {
      (every group in groups {
        any dish in 0..picked.size { picked[dish] and counts_only(group.value, dish, picked.size) }
      })
        and every dish in 0..picked.size {
          not picked[dish] or any group in groups { counts_only(group.value, dish, picked.size) }
        }
    } else {
      groups.size == 1
        and every dish, is_member in picked { groups[0].value[dish] == Int(is_member) }
    }
}

spec fn Layout.day_of(self, slot: Int) -> Int {
  if 0 <= slot < @calendar.places.size { @calendar.places[slot].day } else { 0 }
}

// The two slots are far enough apart, both inside the cycle and across its end.
spec fn Layout.are_far(self, a: Int, b: Int, days_apart: Int) -> Bool {
  gap = (@day_of(a) - @day_of(b)).abs()
  (a == b or gap >= days_apart) and @calendar.days - gap >= days_apart
}

spec fn Layout.is_apart(self, slots: [Int], group: [Int], days_apart: Int, menu: [Int]) -> Bool {
  every a in slots {
    every b in slots {
      if amount_at(group, menu, a) == 1 and amount_at(group, menu, b) == 1 {
        @are_far(a, b, days_apart)
      }
    }
  }
}

proof fn spaced_means_apart(layout: Layout, slots: [Int], spacing: Spacing, menu: [Int]) {
  require are_ascending(slots),
    spacing.slots.size == slots.size,
    spacing.cycle_days == layout.calendar.days
  require every at, slot in spacing.slots {
    slot.index == slots[at] and slot.day == layout.day_of(slots[at]) - 1
  }

  claim is_spaced(spacing, menu)
    == layout.is_apart(slots, spacing.group.value, spacing.days_apart, menu)
}

proof fn far_means_always_apart(layout: Layout, a: Int, b: Int, days_apart: Int) {
  require 0 <= a < layout.calendar.places.size, 0 <= b < layout.calendar.places.size
  claim layout.are_far(a, b, days_apart)
    == stay_apart(layout.day_of(a), layout.day_of(b), a == b, layout.calendar.days, days_apart)

  nearest_repeats(layout.day_of(a), layout.day_of(b), a == b, layout.calendar.days, days_apart)
}

// Only the cycles on either side can hold the nearest repeat.
proof fn nearest_repeats(a: Int, b: Int, is_one: Bool, days: Int, days_apart: Int) {
  require 1 <= a <= days, 1 <= b <= days
  claim stay_apart(a, b, is_one, days, days_apart)
    == ((is_one or (a - b).abs() >= days_apart) and days - (a - b).abs() >= days_apart)

  // The cycle before, the same one, and the one after.
  if stay_apart(a, b, is_one, days, days_apart) {
    apart_in_cycle(a, b, is_one, days, days_apart, -1)
    apart_in_cycle(a, b, is_one, days, days_apart, 0)
    apart_in_cycle(a, b, is_one, days, days_apart, 1)
  }
}

proof fn apart_in_cycle(
  a: Int,
  b: Int,
  is_one: Bool,
  days: Int,
  days_apart: Int,
  cycles_later: Int,
) {
  require stay_apart(a, b, is_one, days, days_apart), -1 <= cycles_later <= 1
  claim (is_one and cycles_later == 0) or (b + cycles_later * days - a).abs() >= days_apart
}

// Every two slots that hold similar servings are far enough apart.
spec fn Layout.are_similar_far(self, spacing: SpacingRule, servings: [Serving]) -> Bool {
  every a in 0..servings.size {
    every b in 0..servings.size {
      if are_similar(@cookbook(), spacing, servings[a], servings[b]) {
        @are_far(a, b, spacing.days_apart)
      }
    }
  }
}

proof fn spacing_is_translated(
  layout: Layout,
  spacing: SpacingRule,
  slots: [Int],
  picked: [Bool],
  groups: [Amounts],
  menu: [Int],
  servings: [Serving],
) {
  require layout.spells(menu, servings)
  require slots == slots_covered(
    Scope { meals: spacing.meals, courses: spacing.courses },
    layout.calendar.places,
  )
  require picked.size == layout.kitchen.entries.size
  require every dish, entry in layout.kitchen.entries {
    picked[dish] == is_picked(layout.cookbook(), spacing.dishes, entry.name)
  }

  require are_groups_of(picked, spacing.each_dish, groups)
  claim groups.all(group => layout.is_apart(slots, group.value, spacing.days_apart, menu))
    == keeps_spacing(layout.cookbook(), layout.calendar.days, spacing, servings)

  prove every slot in slots { 0 <= slot < menu.size }
  prove every a in 0..menu.size {
    every b in 0..menu.size {
      are_similar(layout.cookbook(), spacing, servings[a], servings[b])
        == (slots.has(a)
          and slots.has(b)
          and are_grouped(picked, spacing.each_dish, menu[a], menu[b]))
    }
  }

  groups_are_apart(layout, slots, picked, spacing.each_dish, groups, spacing.days_apart, menu)
  prove groups.all(group => layout.is_apart(slots, group.value, spacing.days_apart, menu))
    == layout.are_similar_far(spacing, servings)
  far_slots_keep_spacing(layout, spacing, menu, servings)
}

spec fn are_grouped(picked: [Bool], each_dish: Bool, a: Int, b: Int) -> Bool {
  0 <= a < picked.size
    and 0 <= b < picked.size
    and picked[a]
    and picked[b]
    and (a == b or not each_dish)
}

proof fn groups_are_apart(
  layout: Layout,
  slots: [Int],
  picked: [Bool],
  each_dish: Bool,
  groups: [Amounts],
  days_apart: Int,
  menu: [Int],
) {
  require are_groups_of(picked, each_dish, groups), every slot in slots { 0 <= slot < menu.size }
  claim groups.all(group => layout.is_apart(slots, group.value, days_apart, menu))
    == every a in slots {
      every b in slots {
        if are_grouped(picked, each_dish, menu[a], menu[b]) { layout.are_far(a, b, days_apart) }
      }
    }
}

proof fn far_slots_keep_spacing(
  layout: Layout,
  spacing: SpacingRule,
  menu: [Int],
  servings: [Serving],
) {
  require layout.spells(menu, servings)
  claim layout.are_similar_far(spacing, servings)
    == keeps_spacing(layout.cookbook(), layout.calendar.days, spacing, servings)

  prove every a in 0..menu.size {
    every b in 0..menu.size {
      layout.are_far(a, b, spacing.days_apart) == stay_apart(
        servings[a].day,
        servings[b].day,
        a == b,
        layout.calendar.days,
        spacing.days_apart,
      )
    }
  } by {
    far_means_always_apart(layout, a, b, spacing.days_apart)
  }

  prove every a in 0..menu.size {
    (servings.count_of(servings[a]) == 1)
      == every b in 0..menu.size { b == a or servings[b] != servings[a] }
  }
}

spec fn is_fine(cookbook: Cookbook, quantity: Quantity, count: Int) -> Bool {
  quantity.places <= finest_places(cookbook) and quantity.in_units(finest_places(cookbook)) == count
}

// The total's amounts and bounds are the limit's, counted in units of 10^-places.
spec fn Layout.is_scaled(self, limit: LimitRule, total: Total, places: Int) -> Bool {
  scale = pow10(finest_places(@cookbook()) - places)
  total.amounts.value.size == @kitchen.entries.size
    and (every dish, entry in @kitchen.entries {
      total.amounts.value[dish] * scale
        == amount_of(@cookbook(), limit.of, limit.dishes, entry.name)
    })
    and is_scaled_bound(@cookbook(), limit.at_least, total.at_least, scale)
    and is_scaled_bound(@cookbook(), limit.at_most, total.at_most, scale)
}

spec fn is_scaled_bound(cookbook: Cookbook, bound: Amount?, count: Int?, scale: Int) -> Bool {
  match bound {
    some(amount) => count is some(whole) and whole * scale == in_fine_units(cookbook, amount)
    none => count is none
  }
}

spec fn is_within_over(total: Total, slots: [Int], menu: [Int]) -> Bool {
  sum = sum_over(slots, total.amounts.value, menu)
  (if total.at_least is some(least) { least <= sum } else { true })
    and (if total.at_most is some(most) { sum <= most } else { true })
}

proof fn only_offered_slots_add(layout: Layout, slots: [Int], amounts: [Int], menu: [Int]) {
  require fills(layout.choices, menu)
  claim sum_over(slots.filter(slot => layout.offers_any(slot, amounts)), amounts, menu)
    == sum_over(slots, amounts, menu)
}

proof fn limit_is_translated(
  layout: Layout,
  limit: LimitRule,
  total: Total,
  places: Int,
  periods: [Period],
  menu: [Int],
  servings: [Serving],
) {
  require layout.spells(menu, servings), layout.is_scaled(limit, total, places)
  require layout.calendar.are_periods_of(
    slots_covered(scope_of(limit), layout.calendar.places),
    limit.per,
    periods,
  )
  claim periods.all(period => is_within_over(total, period.slots, menu))
    == keeps_limit(layout.cookbook(), layout.calendar.days_per_week, limit, servings)

  prove every period in periods {
    every slot in period.slots {
      0 <= slot < menu.size
        and is_covered(scope_of(limit), place_of(servings[slot]))
        and is_within_over(total, period.slots, menu)
          == layout.is_kept_around(limit, servings[slot], servings)
    }
  } by {
    period_is_translated(layout, limit, total, places, period.slots, slot, menu, servings)
  }

  prove every slot in 0..menu.size {
    if is_covered(scope_of(limit), place_of(servings[slot])) {
      slots_covered(scope_of(limit), layout.calendar.places).has(slot)
    }
  }
}

spec fn Layout.is_kept_around(
  self,
  limit: LimitRule,
  serving: Serving,
  servings: [Serving],
) -> Bool {
  is_in_bounds(
    @cookbook(),
    limit,
    period_total(@cookbook(), @calendar.days_per_week, limit, place_of(serving), servings),
  )
}

proof fn period_is_translated(
  layout: Layout,
  limit: LimitRule,
  total: Total,
  places: Int,
  period: [Int],
  slot: Int,
  menu: [Int],
  servings: [Serving],
) {
  require layout.spells(menu, servings), layout.is_scaled(limit, total, places)
  require layout.calendar.is_period_of(
    slots_covered(scope_of(limit), layout.calendar.places),
    limit.per,
    period,
  ),
    period.has(slot)
  claim 0 <= slot < menu.size and is_covered(scope_of(limit), place_of(servings[slot]))
  claim is_within_over(total, period, menu)
    == layout.is_kept_around(limit, servings[slot], servings)

  prove layout.calendar.are_together(limit.per, period[0], slot)

  scale = pow10(finest_places(layout.cookbook()) - places)
  totals_agree(layout, limit, total, places, period[0], slot, menu, servings, menu.size)
  prove servings[..menu.size] == servings
  prove sum_over(period, total.amounts.value, menu) * scale == period_total(
    layout.cookbook(),
    layout.calendar.days_per_week,
    limit,
    place_of(servings[slot]),
    servings,
  )
  bounds_agree(layout.cookbook(), limit, total, scale, period, menu)
}

proof fn bounds_agree(
  cookbook: Cookbook,
  limit: LimitRule,
  total: Total,
  scale: Int,
  period: [Int],
  menu: [Int],
) {
  require scale > 0,
    is_scaled_bound(cookbook, limit.at_least, total.at_least, scale),
    is_scaled_bound(cookbook, limit.at_most, total.at_most, scale)
  claim is_within_over(total, period, menu)
    == is_in_bounds(cookbook, limit, sum_over(period, total.amounts.value, menu) * scale)
}

// The slots before `end` add the same to the period in numbers as their servings do in names.
proof fn totals_agree(
  layout: Layout,
  limit: LimitRule,
  total: Total,
  places: Int,
  first: Int,
  slot: Int,
  menu: [Int],
  servings: [Serving],
  end: Int,
) {
  require layout.spells(menu, servings),
    layout.is_scaled(limit, total, places),
    0 <= end <= menu.size
  require layout.calendar.are_together(limit.per, first, slot)
  claim sum_over(
    range_list(0, end)
      .filter(other => is_covered(scope_of(limit), layout.calendar.places[other]))
      .filter(other => layout.calendar.are_together(limit.per, first, other)),
    total.amounts.value,
    menu,
  ) * pow10(finest_places(layout.cookbook()) - places)
    == period_total(
      layout.cookbook(),
      layout.calendar.days_per_week,
      limit,
      place_of(servings[slot]),
      servings[..end],
    )

  if end > 0 {
    totals_agree(layout, limit, total, places, first, slot, menu, servings, end - 1)
    prove layout.calendar.are_together(limit.per, first, end - 1) == share_a_period(
      limit.per,
      layout.calendar.days_per_week,
      place_of(servings[slot]),
      place_of(servings[end - 1]),
    )
  }
}

// The menu has each of this day's servings at least as often as the menu in use does.
pub spec fn serves_again(in_use: [Serving], day: Day, menu: [Serving]) -> Bool {
  every serving in in_use {
    if serving.day == day { menu.count_of(serving) >= in_use.count_of(serving) }
  }
}

spec fn Layout.slots_on(self, day: Day) -> [Int] {
  range_list(0, @choices.size).filter(slot => @day_of(slot) == day)
}

proof fn serving_is_counted(
  layout: Layout,
  serving: Serving,
  dish: Int,
  slots: [Int],
  menu: [Int],
  servings: [Serving],
) {
  require layout.spells(menu, servings)
  require 0 <= dish < layout.kitchen.entries.size
    and layout.kitchen.entries[dish].name == serving.dish
  require slots == layout.slots_on(serving.day)
    .filter(slot => layout.calendar.places.get(slot) == place_of(serving))
  claim sum_over(slots, layout.only[dish].value, menu) == servings.count_of(serving)

  sum_counts_dish(slots, layout.only[dish].value, dish, menu)
  prove every slot in 0..menu.size {
    (menu[slot] == dish) == (servings[slot].dish == serving.dish)
  }

  place_is_on_its_day(layout, place_of(serving), menu.size)
  count_by_slot(
    servings,
    other => other == serving,
    slot => layout.calendar.places.get(slot) == place_of(serving),
    slot => menu.get(slot) == dish,
  )
}

proof fn place_is_on_its_day(layout: Layout, place: Place, end: Int) {
  claim range_list(0, end)
      .filter(slot => layout.day_of(slot) == place.day)
      .filter(slot => layout.calendar.places.get(slot) == place)
    == range_list(0, end).filter(slot => layout.calendar.places.get(slot) == place)

  if end > 0 { place_is_on_its_day(layout, place, end - 1) }
}
