// Carries what's proved of a layout's slots over to a description, and to servings in any order.
part of menus

spec fn is_layout_of(description: Description, layout: Layout) -> Bool {
  identical(layout.cookbook(), cookbook_of(description))
    and layout.calendar.days == description.days
    and layout.calendar.days_per_week == description.days_per_week
    and are_places_of(description.days, description.meals, layout.calendar.places)
}

// The rule in numbers holds of just the menus that keep the written one.
spec fn translates(
  description: Description,
  layout: Layout,
  rule: Rule,
  written: WrittenRule,
) -> Bool {
  opaque
  every menu: [Int] {
    every servings: [Serving] {
      if layout.spells(menu, servings) {
        keeps(rule, menu) == keeps_rule(description, written, servings)
      }
    }
  }
}

spec fn are_translations(
  description: Description,
  layout: Layout,
  rules: [NamedRule],
  written: [WrittenRule],
) -> Bool {
  rules.size == written.size and every at, named in rules {
    named.name == name_of(written[at]) and translates(description, layout, named.rule, written[at])
  }
}

// A menu that fills the meals has only servings that the layout can serve.
proof fn every_menu_has_recipes(description: Description, layout: Layout, rule: WrittenRule) {
  require is_layout_of(description, layout)
  require every serving: Serving {
    if layout.can_serve(serving) and needs_recipe(layout.cookbook(), rule, serving) {
      has_recipe(layout.cookbook(), serving.dish)
    }
  }

  claim has_recipes_for(description, rule)
}

proof fn order_is_ignored(description: Description, rule: WrittenRule, a: [Serving], b: [Serving]) {
  require is_permutation(a, b)
  claim keeps_rule(description, rule, a) == keeps_rule(description, rule, b)

  match rule {
    :no_dish_twice => prove every serving in a + b { repeats(a, serving) == repeats(b, serving) }
    :limit(limit) => prove every serving in a + b {
      period_total(cookbook_of(description), description.days_per_week, limit, place_of(serving), a)
        == period_total(
          cookbook_of(description),
          description.days_per_week,
          limit,
          place_of(serving),
          b,
        )
    }
    :spacing(_) => prove every serving in a + b { a.count_of(serving) == b.count_of(serving) }
    :pin(_) => {}
  }
}

internal proof fn any_order_is_valid(description: Description, menu: [Serving], other: [Serving]) {
  require is_valid_menu(description, menu), is_permutation(other, menu)
  claim is_valid_menu(description, other)

  prove every rule in rules_of(description) { keeps_rule(description, rule, other) } by {
    order_is_ignored(description, rule, other, menu)
  }
}

// A menu in numbers keeps each rule just if its servings do, in whatever order they're listed.
proof fn rules_agree(plan: Plan, menu: [Int], ordered: [Serving], servings: [Serving]) {
  require plan.layout.spells(menu, ordered), is_permutation(ordered, servings)
  claim every at, named in plan.rules {
    keeps(named.rule, menu)
      == keeps_rule(plan.description, rules_of(plan.description)[at], servings)
  } by {
    order_is_ignored(plan.description, rules_of(plan.description)[at], ordered, servings)
  }
}

spec fn count_at(servings: [Serving], place: Place) -> Int {
  servings.map(serving => place_of(serving)).count_of(place)
}

spec fn fills_places(description: Description, places: [Place], servings: [Serving]) -> Bool {
  (every place: Place { count_at(servings, place) == places.count_of(place) })
    and every serving in servings { is_suitable(description, serving) }
}

// Each of the servings is either waiting under its own place, or has been taken.
spec fn are_waiting(
  waiting: Map<Place, List<Serving>>,
  servings: [Serving],
  taken: [Serving],
) -> Bool {
  (every serving: Serving {
    (waiting.get(place_of(serving)) else []).count_of(serving) + taken.count_of(serving)
      == servings.count_of(serving)
  })
    and (every place: Place {
      (waiting.get(place) else []).size + count_at(taken, place) == count_at(servings, place)
    })
    and every place, listed in waiting {
      every serving in listed { place_of(serving) == place }
    }
}

spec fn is_problem_of(plan: Plan, problem: Problem) -> Bool {
  identical(problem.choices, plan.layout.choices)
    and problem.rules.size == plan.rules.size
    and every at, named in plan.rules { identical(problem.rules[at], named.rule) }
}

proof fn solution_is_valid(plan: Plan, problem: Problem, menu: [Int], servings: [Serving]) {
  require is_problem_of(plan, problem), solves(problem, menu), plan.layout.spells(menu, servings)
  claim is_valid_menu(plan.description, servings)

  rules_agree(plan, menu, servings, servings)
}

spec fn are_names_of(plan: Plan, rules: [Int], names: [Text]) -> Bool {
  names.size == rules.size and every at, index in rules {
    0 <= index < plan.rules.size and names[at] == plan.rules[index].name
  }
}

proof fn clash_is_real(plan: Plan, problem: Problem, rules: [Int], names: [Text]) {
  require is_problem_of(plan, problem), cannot_all_be_kept(problem, rules)
  require are_names_of(plan, rules, names)
  claim is_clash(plan.description, names)

  prove every servings: [Serving] {
    if fills_meals(plan.description, servings) { breaks_one_of(plan.description, names, servings) }
  } by {
    menu_breaks_clash(plan, problem, rules, names, servings)
  }
}

// Any menu of servings is also a menu in numbers, so the solver has ruled it out with the rest.
proof fn menu_breaks_clash(
  plan: Plan,
  problem: Problem,
  rules: [Int],
  names: [Text],
  servings: [Serving],
) {
  require is_problem_of(plan, problem), cannot_all_be_kept(problem, rules)
  require are_names_of(plan, rules, names)
  require fills_meals(plan.description, servings)
  claim breaks_one_of(plan.description, names, servings)

  ordered = arranged(plan.layout.calendar.places, servings)
  arranging_keeps_all(plan.layout.calendar.places, servings)
  menu = numbers_of(plan.layout.kitchen.entries, ordered)
  numbers_spell(plan, ordered)
  rules_agree(plan, menu, ordered, servings)
}

proof fn needs_are_real(
  plan: Plan,
  problem: Problem,
  clash: solver.Clash,
  names: [Text],
  needed: [Text],
) {
  require is_problem_of(plan, problem), are_needed_in(problem, clash)
  require are_names_of(plan, clash.rules, names), are_names_of(plan, clash.needed, needed)
  claim are_needed(plan.description, needed, names)

  prove every at, left_out in clash.needed {
    every menu: [Int] {
      if keeps_others(problem, clash.rules, left_out, menu) {
        keeps_all_but(plan.description, names, needed[at], spelled(plan.layout, menu))
      }
    }
  } by {
    servings_keep_others(plan, problem, clash.rules, names, left_out, menu)
  }
}

// Any menu in numbers is also a menu of servings, which keeps the same rules.
proof fn servings_keep_others(
  plan: Plan,
  problem: Problem,
  rules: [Int],
  names: [Text],
  left_out: Int,
  menu: [Int],
) {
  require is_problem_of(plan, problem), are_names_of(plan, rules, names)
  require 0 <= left_out < plan.rules.size, keeps_others(problem, rules, left_out, menu)
  claim keeps_all_but(
    plan.description,
    names,
    plan.rules[left_out].name,
    spelled(plan.layout, menu),
  )

  servings = spelled(plan.layout, menu)
  prove plan.layout.spells(menu, servings)
  prove fills_meals(plan.description, servings)
  rules_agree(plan, menu, servings, servings)
}

spec fn spelled(layout: Layout, menu: [Int]) -> [Serving] {
  require fills(layout.choices, menu)

  range_list(0, menu.size).map(slot => {
    place = layout.calendar.places[slot]
    dish = layout.kitchen.entries[menu[slot]].name
    Serving { day: place.day, meal: place.meal, course: place.course, dish }
  })
}

spec fn arranged(places: [Place], servings: [Serving]) -> [Serving] {
  last = places.last() else return []
  at = servings.find_where(serving => place_of(serving) == last) else return []
  arranged(places[..places.size - 1], servings.without(at)) + [servings[at]]
}

proof fn arranging_keeps_all(places: [Place], servings: [Serving]) {
  require every place: Place { count_at(servings, place) == places.count_of(place) }
  claim are_in_order(places, arranged(places, servings))
    and is_permutation(arranged(places, servings), servings)

  if places.last() is some(last) {
    prove count_at(servings, last) > 0
    if servings.find_where(serving => place_of(serving) == last) is some(at) {
      arranging_keeps_all(places[..places.size - 1], servings.without(at))
    }
  } else if servings.first() is some(first) {
    prove count_at(servings, place_of(first)) > 0
  }
}

spec fn numbers_of(entries: [Entry], servings: [Serving]) -> [Int] {
  servings.map(serving => entries.find_where(entry => entry.name == serving.dish) else 0)
}

proof fn numbers_spell(plan: Plan, ordered: [Serving]) {
  require are_in_order(plan.layout.calendar.places, ordered)
  require every serving in ordered { is_suitable(plan.description, serving) }
  claim plan.layout.spells(numbers_of(plan.layout.kitchen.entries, ordered), ordered)

  entries = plan.layout.kitchen.entries
  prove every serving in ordered {
    any entry in entries { entry.name == serving.dish }
  }
}
