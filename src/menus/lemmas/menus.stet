// Carries what's proved of a layout's slots over to a description, and to servings in any order.
part of menus

spec fn is_layout_of(description: Description, layout: Layout) -> Bool {
  identical(layout.cookbook(), cookbook_of(description))
    and layout.calendar.days == description.days
    and layout.calendar.days_per_week == description.days_per_week
    and are_places_of(description.days, description.meals, layout.calendar.places)
}

// The rule in numbers holds of just the menus that keep the written one.
spec fn translates(
  description: Description,
  layout: Layout,
  rule: Rule,
  written: WrittenRule,
) -> Bool {
  opaque
  every menu: [Int] {
    every servings: [Serving] {
      if layout.spells(menu, servings) {
        keeps(rule, menu) == keeps_rule(description, written, servings)
      }
    }
  }
}

spec fn are_translations(
  description: Description,
  layout: Layout,
  rules: [NamedRule],
  written: [WrittenRule],
) -> Bool {
  rules.size == written.size and every at, named in rules {
    named.name == name_of(written[at]) and translates(description, layout, named.rule, written[at])
  }
}

proof fn order_is_ignored(description: Description, rule: WrittenRule, a: [Serving], b: [Serving]) {
  require is_permutation(a, b)
  claim keeps_rule(description, rule, a) == keeps_rule(description, rule, b)

  permutation_has_same_items(a, b)
  match rule {
    :no_dish_twice => prove every serving in a + b { repeats(a, serving) == repeats(b, serving) }
    :limit(limit) => prove every serving in a + b {
      period_total(cookbook_of(description), description.days_per_week, limit, place_of(serving), a)
        == period_total(
          cookbook_of(description),
          description.days_per_week,
          limit,
          place_of(serving),
          b,
        )
    }
    :spacing(_) => prove every serving in a + b { a.count_of(serving) == b.count_of(serving) }
    :pin(_) => {}
  }
}

// A menu in numbers keeps each rule just if its servings do, in whatever order they're listed.
proof fn rules_agree(plan: Plan, menu: [Int], ordered: [Serving], servings: [Serving]) {
  require plan.layout.spells(menu, ordered), is_permutation(ordered, servings)
  claim every at, named in plan.rules {
    keeps(named.rule, menu)
      == keeps_rule(plan.description, rules_of(plan.description)[at], servings)
  } by {
    prove translates(plan.description, plan.layout, named.rule, rules_of(plan.description)[at])
    order_is_ignored(plan.description, rules_of(plan.description)[at], ordered, servings)
  }
}

spec fn count_at(servings: [Serving], place: Place) -> Int {
  servings.map(serving => place_of(serving)).count_of(place)
}

// The servings are listed slot by slot.
spec fn are_in_order(places: [Place], servings: [Serving]) -> Bool {
  servings.size == places.size
    and every slot, serving in servings { place_of(serving) == places[slot] }
}

// Each of the servings is either waiting under its own place, or has been taken.
spec fn are_waiting(
  waiting: Map<Place, List<Serving>>,
  servings: [Serving],
  taken: [Serving],
) -> Bool {
  (every serving: Serving {
    (waiting.get(place_of(serving)) else []).count_of(serving) + taken.count_of(serving)
      == servings.count_of(serving)
  })
    and (every place: Place {
      (waiting.get(place) else []).size + count_at(taken, place) == count_at(servings, place)
    })
    and every place, listed in waiting {
      every serving in listed { place_of(serving) == place }
    }
}
