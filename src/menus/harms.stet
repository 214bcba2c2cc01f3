// What must never happen to a diner, shown to follow from the definitions in meaning.stet. A
// definition that missed the point of its rule would fail here, though the code agreed with it.
import ./calendar { Day, Serving, is_covered, share_a_period }
import ./kitchen { Selection, food_of }
import ./meaning {
  amount_of, cookbook_of, has_recipes_for, is_picked, is_valid_menu, keeps_limit, keeps_rule,
  period_total, place_of, scope_of, stay_apart, is_revision, is_revision_clash, is_true_revision,
  keeps_day, keeps_named, times_coming, times_going, exchanged, with_days_exchanged, servings_in,
}
import ./menus {
  Clash, Description, Plan, Revision, any_order_is_valid, counts_are_exchanged,
  exchanging_again_undoes,
}
import ./pantry { is_in, is_safe }
import ./rules { LimitRule, SpacingRule }

spec fn is_safe_to_eat(description: Description, serving: Serving, allergen: Str) -> Bool {
  description.dishes.get(serving.dish) is some(dish)
    and is_safe(description.ingredients, food_of(dish), allergen)
}

// Under a rule such as "a nut-free main daily", no day that serves a main lacks a safe one. A safe
// side won't do, and if the rule is for each meal, nor will a safe main at another meal.
pub proof fn there_is_a_safe_choice(
  description: Description,
  limit: LimitRule,
  allergen: Text,
  menu: [Serving],
  served: Serving,
) {
  require is_valid_menu(description, menu), description.limits.has(limit), menu.has(served)
  require is_covered(scope_of(limit), place_of(served))
  require limit.dishes.free_of is some(allergens) and allergens.has(allergen)
  require limit.at_least is some(least) and least > 0
  claim any serving in menu {
    is_covered(scope_of(limit), place_of(serving))
      and share_a_period(limit.per, description.days_per_week, place_of(served), place_of(serving))
      and is_safe_to_eat(description, serving, allergen)
  }

  limit_is_kept(description, limit, menu)
  prove any serving in menu {
    is_covered(scope_of(limit), place_of(serving))
      and share_a_period(limit.per, description.days_per_week, place_of(served), place_of(serving))
      and amount_of(cookbook_of(description), limit.of, limit.dishes, serving.dish) != 0
  }
}

// Under a rule such as "no dish that may contain nuts", all that it covers is safe.
pub proof fn a_banned_allergen_is_never_served(
  description: Description,
  limit: LimitRule,
  allergen: Text,
  menu: [Serving],
  served: Serving,
) {
  require is_valid_menu(description, menu), description.limits.has(limit), menu.has(served)
  require limit.of == :servings,
    limit.at_most is some(most) and most == 0,
    is_covered(scope_of(limit), place_of(served))
  require limit.dishes is Selection {
    named: none,
    tagged: none,
    containing: none,
    free_of: none,
    may_contain: some(allergens),
  } and allergens.has(allergen)

  claim is_safe_to_eat(description, served, allergen)

  limit_is_kept(description, limit, menu)

  prove period_total(
    cookbook_of(description),
    description.days_per_week,
    limit,
    place_of(served),
    menu,
  ) >= amount_of(cookbook_of(description), :servings, limit.dishes, served.dish)
}

// Under a rule such as "no dish containing pork", all that it covers has a recipe with no pork.
pub proof fn a_banned_ingredient_is_never_served(
  plan: Plan,
  limit: LimitRule,
  ingredient: Text,
  menu: [Serving],
  served: Serving,
) {
  require is_valid_menu(plan.description, menu),
    plan.description.limits.has(limit),
    menu.has(served)
  require limit.of == :servings,
    limit.at_most is some(most) and most == 0,
    is_covered(scope_of(limit), place_of(served))
  require limit.dishes is Selection {
    named: none,
    tagged: none,
    containing: some(banned),
    free_of: none,
    may_contain: none,
  } and banned.has(ingredient)

  claim plan.description.dishes.get(served.dish) is some(dish)
    and dish.ingredients.size > 0
    and not is_in(plan.description.ingredients, dish.ingredients, ingredient)

  description = plan.description
  limit_is_kept(description, limit, menu)
  prove has_recipes_for(description, :limit(limit))
  prove period_total(
    cookbook_of(description),
    description.days_per_week,
    limit,
    place_of(served),
    menu,
  ) >= amount_of(cookbook_of(description), :servings, limit.dishes, served.dish)
}

// Fish on the last day is never followed by fish on the first.
pub proof fn the_wraparound_is_no_loophole(
  description: Description,
  spacing: SpacingRule,
  menu: [Serving],
  last: Serving,
  first: Serving,
) {
  require is_valid_menu(description, menu),
    description.spacings.has(spacing),
    menu.has(last),
    menu.has(first)
  require spacing is SpacingRule { each_dish: false, meals: none, courses: none, .. },
    spacing.days_apart >= 2
  require last.day == description.days, first.day == 1
  claim not (is_picked(cookbook_of(description), spacing.dishes, last.dish)
    and is_picked(cookbook_of(description), spacing.dishes, first.dish))

  prove keeps_rule(description, :spacing(spacing), menu)

  next_cycle_counts(last.day, last == first and menu.count_of(last) == 1, spacing.days_apart, 1)
}

// A cook who makes the listed changes is never told to take off a dish that isn't there, and ends
// up with the new menu.
pub proof fn the_changes_can_be_made(
  description: Description,
  in_use: [Serving],
  kept: [Day],
  revision: Revision,
  serving: Serving,
) {
  require is_true_revision(description, in_use, kept, revision)
  claim times_going(revision.changes, serving) <= in_use.count_of(serving)
  claim in_use.count_of(serving)
      - times_going(revision.changes, serving)
      + times_coming(revision.changes, serving)
    == revision.menu.count_of(serving)
}

// A revision never takes a real serving for a gap, and so never counts it as new.
pub proof fn no_serving_is_taken_for_a_gap(plan: Plan, menu: [Serving]) {
  require is_valid_menu(plan.description, menu)
  claim servings_in(menu) == menu
}

// No food that's been ordered for a kept day is wasted, and no more has to be ordered for it.
pub proof fn an_order_is_never_changed(
  description: Description,
  in_use: [Serving],
  kept: [Day],
  revision: Revision,
  serving: Serving,
) {
  require is_true_revision(description, in_use, kept, revision), kept.has(serving.day)
  claim revision.menu.has(serving) == in_use.has(serving)
  claim times_going(revision.changes, serving) == 0 and times_coming(revision.changes, serving) == 0
}

// Nobody gives up on a menu that could have been revised.
pub proof fn a_clash_hides_no_revision(
  description: Description,
  in_use: [Serving],
  kept: [Day],
  clash: Clash,
  menu: [Serving],
) {
  require is_revision_clash(description, in_use, kept, clash)
  claim not is_revision(description, in_use, kept, menu)
}

// Each of the two days gets just the other's dishes, and no other day gains or loses one.
pub proof fn a_swap_moves_only_its_days(
  plan: Plan,
  menu: [Serving],
  a: Day,
  b: Day,
  swapped: [Serving],
  serving: Serving,
) {
  require plan.swap(menu, a, b) is :swapped(given) and given == swapped
  claim swapped.count_of(Serving { ..serving, day: a })
    == menu.count_of(Serving { ..serving, day: b })
  claim swapped.count_of(Serving { ..serving, day: b })
    == menu.count_of(Serving { ..serving, day: a })
  claim if serving.day != a and serving.day != b {
    swapped.count_of(serving) == menu.count_of(serving)
  }

  prove every each: Serving {
    swapped.count_of(each) == menu.count_of(exchanged(each, a, b))
  } by {
    counts_are_exchanged(menu, a, b, each)
  }
}

// Nobody who swaps two days of a good menu is stuck with the result. The second swap can't fail
// with a Mistake, since `Plan.swap` claims that only the days decide that.
pub proof fn a_swap_can_be_undone(plan: Plan, menu: [Serving], a: Day, b: Day, swapped: [Serving]) {
  require is_valid_menu(plan.description, menu)
  require plan.swap(menu, a, b) is :swapped(given) and given == swapped
  claim if plan.swap(swapped, a, b) returns outcome {
    outcome is :swapped(back) and is_permutation(back, menu)
  }

  exchanging_again_undoes(menu, a, b, swapped)
  any_order_is_valid(plan.description, menu, with_days_exchanged(swapped, a, b))
}

proof fn next_cycle_counts(days: Int, is_one_serving: Bool, days_apart: Int, cycles_later: Int) {
  require cycles_later == 1
  claim if stay_apart(days, 1, is_one_serving, days, days_apart) {
    (1 + cycles_later * days - days).abs() >= days_apart
  }
}

proof fn limit_is_kept(description: Description, limit: LimitRule, menu: [Serving]) {
  require is_valid_menu(description, menu), description.limits.has(limit)
  claim keeps_limit(cookbook_of(description), description.days_per_week, limit, menu)
}
