// Carries what's proved of the reviser's task over to the menu in use, and to its kept days.
part of menus

spec fn is_request_for(plan: Plan, request: Request) -> Bool {
  (every day: Day { request.kept.has(day) == request.days.has(day) })
    and are_whole_days(plan, request)
    and are_names_for(plan, request)
}

spec fn are_whole_days(plan: Plan, request: Request) -> Bool {
  request.on_kept_days == request.in_use.filter(serving => request.days.has(serving.day))
    and every place: Place {
      if request.days.has(place.day) {
        count_at(request.on_kept_days, place) == plan.layout.calendar.places.count_of(place)
      }
    }
}

spec fn are_names_for(plan: Plan, request: Request) -> Bool {
  request.names.size == plan.rules.size + request.kept.size
    and request.names.all_distinct(name => name)
    and (every at, named in plan.rules { request.names[at] == named.name })
    and every at, day in request.kept { request.names[plan.rules.size + at] == name_of_kept(day) }
}

// The rule in numbers holds of just the menus that keep the day.
spec fn translates_day(layout: Layout, rule: Rule, in_use: [Serving], day: Day) -> Bool {
  opaque
  every menu: [Int] {
    every servings: [Serving] {
      if layout.spells(menu, servings) { keeps(rule, menu) == keeps_day(in_use, day, servings) }
    }
  }
}

// These are the plan's rules, and then one for each kept day.
spec fn are_rules_for(plan: Plan, request: Request, rules: [Rule]) -> Bool {
  rules.size == plan.rules.size + request.kept.size
    and (every at, named in plan.rules { identical(rules[at], named.rule) })
    and every at, day in request.kept {
      translates_day(plan.layout, rules[plan.rules.size + at], request.in_use, day)
    }
}

spec fn is_problem_for(plan: Plan, request: Request, problem: Problem) -> Bool {
  identical(problem.choices, plan.layout.choices) and are_rules_for(plan, request, problem.rules)
}

// The task has the plan's menus and rules, and counts their new servings rightly.
spec fn is_posed(plan: Plan, request: Request, task: Task) -> Bool {
  is_problem_for(plan, request, task.problem) and every menu: [Int] {
    every servings: [Serving] {
      if plan.layout.spells(menu, servings) {
        new_in(task.former, menu) == new_servings(request.in_use, servings)
      }
    }
  }
}

spec fn has_solution_with(task: Task, new: Int) -> Bool {
  any menu: [Int] {
    is_seated_solution(task, menu) and new_in(task.former, menu) == new
  }
}

spec fn is_task_for(plan: Plan, request: Request, task: Task) -> Bool {
  is_posed(plan, request, task) and every servings: [Serving] {
    if is_revision(plan.description, request.in_use, request.days, servings) {
      has_solution_with(task, new_servings(request.in_use, servings))
    }
  }
}

proof fn day_is_translated(plan: Plan, request: Request, rule: Rule, day: Day) {
  require are_whole_days(plan, request), request.days.has(day)
  require every menu: [Int] {
    every servings: [Serving] {
      if plan.layout.spells(menu, servings) {
        keeps(rule, menu) == serves_again(request.on_kept_days, day, servings)
      }
    }
  }

  claim translates_day(plan.layout, rule, request.in_use, day)

  prove every menu: [Int] {
    every servings: [Serving] {
      if plan.layout.spells(menu, servings) {
        serves_again(request.on_kept_days, day, servings)
          == keeps_day(request.in_use, day, servings)
      }
    }
  } by {
    full_day_has_no_more(request.on_kept_days, day, servings)
  }
}

// A day that's served again in full has no room for anything else.
proof fn full_day_has_no_more(in_use: [Serving], day: Day, menu: [Serving]) {
  require every place: Place {
    if place.day == day { count_at(in_use, place) == count_at(menu, place) }
  }

  claim serves_again(in_use, day, menu) == keeps_day(in_use, day, menu)

  prove every serving: Serving {
    if serves_again(in_use, day, menu) and serving.day == day {
      menu.count_of(serving) == in_use.count_of(serving)
    }
  } by {
    no_room_for_more(in_use, menu, serving)
  }
}

proof fn no_room_for_more(part: [Serving], whole: [Serving], extra: Serving) {
  require every serving in part {
    if place_of(serving) == place_of(extra) { whole.count_of(serving) >= part.count_of(serving) }
  }

  decreases part.size
  claim whole.count_of(extra) - part.count_of(extra)
    <= count_at(whole, place_of(extra)) - count_at(part, place_of(extra))

  if part.last() is some(last) {
    rest = part[..part.size - 1]
    if place_of(last) == place_of(extra) and whole.find(last) is some(at) {
      no_room_for_more(rest, whole.without(at), extra)
    } else {
      no_room_for_more(rest, whole, extra)
    }
  }
}

// The servings keep the rule or the kept day that has this position in a task's rules.
spec fn keeps_at(plan: Plan, request: Request, at: Int, servings: [Serving]) -> Bool {
  if rules_of(plan.description).get(at) is some(rule) {
    return keeps_rule(plan.description, rule, servings)
  }

  request.kept.get(at - plan.rules.size) is some(day) and keeps_day(request.in_use, day, servings)
}

proof fn all_rules_agree(
  plan: Plan,
  request: Request,
  rules: [Rule],
  menu: [Int],
  ordered: [Serving],
  servings: [Serving],
) {
  require are_rules_for(plan, request, rules),
    plan.layout.spells(menu, ordered),
    is_permutation(ordered, servings)
  claim every at, rule in rules { keeps(rule, menu) == keeps_at(plan, request, at, servings) }

  rules_agree(plan, menu, ordered, servings)
  prove every at, day in request.kept {
    keeps(rules[plan.rules.size + at], menu) == keeps_day(request.in_use, day, servings)
  }
}

proof fn revision_keeps_all(plan: Plan, request: Request, servings: [Serving]) {
  require every day: Day { request.kept.has(day) == request.days.has(day) }
  claim is_revision(plan.description, request.in_use, request.days, servings)
    == (fills_meals(plan.description, servings)
      and every at in 0..plan.rules.size + request.kept.size {
        keeps_at(plan, request, at, servings)
      })
}

proof fn solution_is_revision(
  plan: Plan,
  request: Request,
  task: Task,
  menu: [Int],
  servings: [Serving],
) {
  require is_request_for(plan, request), are_rules_for(plan, request, task.problem.rules)
  require plan.layout.spells(menu, servings), every rule in task.problem.rules { keeps(rule, menu) }
  claim is_revision(plan.description, request.in_use, request.days, servings)

  prove fills_meals(plan.description, servings)

  all_rules_agree(plan, request, task.problem.rules, menu, servings, servings)
  revision_keeps_all(plan, request, servings)
}

spec fn offers_seated(layout: Layout, choices: [problem.Choices], seats: [Serving]) -> Bool {
  are_in_order(layout.calendar.places, seats) and every menu: [Int] {
    every servings: [Serving] {
      if layout.spells(menu, servings) and are_seated(seats, servings) { fills(choices, menu) }
    }
  }
}

proof fn task_has_every_revision(plan: Plan, request: Request, task: Task, seats: [Serving]) {
  require is_request_for(plan, request), is_posed(plan, request, task)
  require offers_seated(plan.layout, task.seated, seats)
  claim every servings: [Serving] {
    if is_revision(plan.description, request.in_use, request.days, servings) {
      has_solution_with(task, new_servings(request.in_use, servings))
    }
  } by {
    valid_menu_can_be_seated(plan, seats, servings)
    prove every seated: [Serving] {
      if is_seating_of(plan.layout.calendar.places, seats, servings, seated) {
        has_solution_with(task, new_servings(request.in_use, servings))
      }
    } by {
      seating_is_solution(plan, request, task, seats, servings, seated)
    }
  }
}

proof fn valid_menu_can_be_seated(plan: Plan, seats: [Serving], servings: [Serving]) {
  require is_valid_menu(plan.description, servings),
    are_in_order(plan.layout.calendar.places, seats)
  claim any seated: [Serving] {
    is_seating_of(plan.layout.calendar.places, seats, servings, seated)
  }

  places = plan.layout.calendar.places
  ordered = arranged(places, servings)
  arranging_keeps_all(places, servings)
  prove keeps_rule(plan.description, :no_dish_twice, servings)
  prove every serving in servings {
    servings.count_of(serving) <= repeats(servings, serving) <= 1
  }

  can_be_seated(places, seats, ordered)
}

proof fn seating_is_solution(
  plan: Plan,
  request: Request,
  task: Task,
  seats: [Serving],
  servings: [Serving],
  seated: [Serving],
) {
  require is_request_for(plan, request), is_posed(plan, request, task)
  require offers_seated(plan.layout, task.seated, seats)
  require is_revision(plan.description, request.in_use, request.days, servings)
  require is_seating_of(plan.layout.calendar.places, seats, servings, seated)
  claim has_solution_with(task, new_servings(request.in_use, servings))

  menu = numbers_of(plan.layout.kitchen.entries, seated)
  numbers_spell(plan, seated)
  all_rules_agree(plan, request, task.problem.rules, menu, seated, servings)
  revision_keeps_all(plan, request, servings)
  prove new_in(task.former, menu) == new_servings(request.in_use, servings)
}

proof fn least_is_real(plan: Plan, request: Request, task: Task, least: Int) {
  require is_task_for(plan, request, task)
  require every menu: [Int] {
    if is_seated_solution(task, menu) { least <= new_in(task.former, menu) }
  }

  claim none_has_fewer(plan.description, request.in_use, request.days, least)
}

proof fn seats_are_not_to_blame(plan: Plan, request: Request, task: Task) {
  require is_request_for(plan, request), is_task_for(plan, request, task)
  require every menu: [Int] { not is_seated_solution(task, menu) }
  claim every menu: [Int] {
    if solves(task.problem, menu) { false }
  } by {
    servings = spelled(plan.layout, menu)
    solution_is_revision(plan, request, task, menu, servings)
  }
}

spec fn are_named(request: Request, indexes: [Int], names: [Text]) -> Bool {
  names.size == indexes.size and every at, index in indexes {
    0 <= index < request.names.size and names[at] == request.names[index]
  }
}

// The names are distinct, so each one stands for just its own rule or day.
proof fn names_agree(plan: Plan, request: Request, names: [Text], servings: [Serving]) {
  require is_request_for(plan, request)
  claim keeps_named(plan.description, request.in_use, request.days, names, servings)
    == (fills_meals(plan.description, servings) and every at, name in request.names {
      if names.has(name) { keeps_at(plan, request, at, servings) }
    })

  prove every at, rule in rules_of(plan.description) {
    request.names[at] == name_of(rule)
      and keeps_at(plan, request, at, servings) == keeps_rule(plan.description, rule, servings)
  }
}

proof fn revision_clash_is_real(
  plan: Plan,
  request: Request,
  problem: Problem,
  clash: solver.Clash,
  named: Clash,
) {
  require is_request_for(plan, request), is_problem_for(plan, request, problem)
  require cannot_all_be_kept(problem, clash.rules), are_needed_in(problem, clash)
  require are_named(request, clash.rules, named.rules),
    are_named(request, clash.needed, named.needed)
  claim is_revision_clash(plan.description, request.in_use, request.days, named)

  prove every servings: [Serving] {
    if fills_meals(plan.description, servings) {
      not keeps_named(plan.description, request.in_use, request.days, named.rules, servings)
    }
  } by {
    menu_breaks_named(plan, request, problem, clash.rules, named.rules, servings)
  }

  prove every at, left_out in clash.needed {
    every menu: [Int] {
      if keeps_others(problem, clash.rules, left_out, menu) {
        keeps_named(
          plan.description,
          request.in_use,
          request.days,
          all_but(named.rules, named.needed[at]),
          spelled(plan.layout, menu),
        )
      }
    }
  } by {
    menu_keeps_other_names(plan, request, problem, clash.rules, named.rules, left_out, menu)
  }
}

proof fn menu_breaks_named(
  plan: Plan,
  request: Request,
  problem: Problem,
  rules: [Int],
  names: [Text],
  servings: [Serving],
) {
  require is_request_for(plan, request), is_problem_for(plan, request, problem)
  require cannot_all_be_kept(problem, rules),
    are_named(request, rules, names),
    fills_meals(plan.description, servings)
  claim not keeps_named(plan.description, request.in_use, request.days, names, servings)

  ordered = arranged(plan.layout.calendar.places, servings)
  arranging_keeps_all(plan.layout.calendar.places, servings)
  menu = numbers_of(plan.layout.kitchen.entries, ordered)
  numbers_spell(plan, ordered)
  all_rules_agree(plan, request, problem.rules, menu, ordered, servings)
  names_agree(plan, request, names, servings)
}

proof fn menu_keeps_other_names(
  plan: Plan,
  request: Request,
  problem: Problem,
  rules: [Int],
  names: [Text],
  left_out: Int,
  menu: [Int],
) {
  require is_request_for(plan, request),
    is_problem_for(plan, request, problem),
    are_named(request, rules, names)
  require 0 <= left_out < request.names.size, keeps_others(problem, rules, left_out, menu)
  claim keeps_named(
    plan.description,
    request.in_use,
    request.days,
    all_but(names, request.names[left_out]),
    spelled(plan.layout, menu),
  )

  servings = spelled(plan.layout, menu)
  prove plan.layout.spells(menu, servings)
  prove fills_meals(plan.description, servings)
  all_rules_agree(plan, request, problem.rules, menu, servings, servings)
  names_agree(plan, request, all_but(names, request.names[left_out]), servings)
}
