// The workings of a check: fits a menu's servings to their slots, and words what's wrong with it.
part of menus

// Lists whatever keeps the servings from filling these places exactly.
fn Plan.faults(self, places: [Place], servings: [Serving]) -> List<Text> {
  spec is_whole = fills_places(@description, places, servings)

  claim result.is_empty() == is_whole

  var room = count_slots(places), faults = List<Text>()
  for at, serving in servings {
    invariant if is_whole { faults.is_empty() }
    invariant if faults.is_empty() {
      (every done in servings[..at] { is_suitable(@description, done) }) and every each: Place {
        0 <= (room.get(each) else 0) == places.count_of(each) - count_at(servings[..at], each)
      }
    }

    place = serving.place()
    prove count_at(servings[..at], place) < count_at(servings, place)
    edit free = room.get(place) else {
      faults.push("{place}: there's no such course to serve \"{serving.dish}\" in")
      continue
    }

    if free == 0 {
      faults.push("{place}: \"{serving.dish}\" is one dish too many")
      continue
    }

    free -= 1
    if @dish_fault(serving) is some(fault) { faults.push(fault) }
  }

  gaps = list_gaps(places, room)
  prove if faults.is_empty() and gaps.is_empty() {
    every place: Place { count_at(servings, place) == places.count_of(place) }
  }

  faults + gaps
}

fn count_slots(places: [Place]) -> Map<Place, Int> {
  claim every place: Place { (result.get(place) else 0) == places.count_of(place) }

  var counts = Map<Place, Int>()
  for at, place in places {
    invariant every each: Place { (counts.get(each) else 0) == places[..at].count_of(each) }

    counts.increment(place)
  }

  counts
}

fn Plan.dish_fault(self, serving: Serving) -> Text? {
  claim (result is none) == is_suitable(@description, serving)

  place = serving.place()
  dish = @layout.kitchen.find_dish(serving.dish)
    else return "{place}: there's no dish called \"{serving.dish}\""
  if Scope.of_dish(@layout.kitchen.entries[dish].dish).covers(place) { return none }
  "{place}: \"{serving.dish}\" isn't a dish for that meal and course"
}

fn list_gaps(places: [Place], take room: Map<Place, Int>) -> List<Text> {
  claim result.is_empty() == every place in places { ((old room).get(place) else 0) <= 0 }

  var gaps = List<Text>()
  for place in places {
    invariant if gaps.is_empty() { identical(room, old room) }

    left = room.get(place) else 0
    if left <= 0 { continue }
    room[place] = left - 1
    gaps.push("{place}: a dish is missing")
  }

  gaps
}

// Puts each serving in a slot. Those for one place keep their order.
fn in_order(places: [Place], servings: [Serving]) -> List<Serving> {
  proved require every place: Place { count_at(servings, place) == places.count_of(place) }
  claim are_in_order(places, result) and is_permutation(result, servings)

  var waiting = Map<Place, List<Serving>>()
  for at, serving in reverse servings {
    invariant are_waiting(waiting, servings[at..], [])

    waiting.get_or_insert(serving.place(), []).push(serving)
  }

  var ordered = List<Serving>()
  for slot, place in places {
    invariant are_in_order(places[..slot], ordered) and are_waiting(waiting, servings, ordered)

    ordered.push(waiting.get_or_insert(place, []).pop() else panic("each slot has a serving"))
  }

  prove ordered.map(serving => place_of(serving)) == places
  prove every serving in ordered + servings { (waiting.get(place_of(serving)) else []).size == 0 }
  ordered
}

fn Plan.numbered(self, ordered: [Serving]) -> List<Int> {
  proved require are_in_order(@layout.calendar.places, ordered)
  proved require every serving in ordered { is_suitable(@description, serving) }
  claim @layout.spells(result, ordered)

  var menu = List<Int>()
  for slot, serving in ordered {
    invariant menu.size == slot and every at, dish in menu {
      0 <= dish < @layout.kitchen.entries.size
        and @layout.kitchen.entries[dish].name == ordered[at].dish
    }

    menu.push(@layout.kitchen.find_dish(serving.dish) else panic("an unknown dish is a fault"))
  }

  menu
}

fn Plan.violations(self, menu: [Int]) -> List<Violation> {
  claim result.is_empty() == every named in @rules { keeps(named.rule, menu) }
  claim every named in @rules {
    keeps(named.rule, menu) or any violation in result { violation.rule == named.name }
  }

  claim every violation in result {
    any named in @rules { violation.rule == named.name and not keeps(named.rule, menu) }
  }

  var violations = List<Violation>()
  for named in @rules { violations.append(@violations_of(named, menu)) }
  violations
}

fn Plan.violations_of(self, named: NamedRule, menu: [Int]) -> List<Violation> {
  claim result.is_empty() == keeps(named.rule, menu)
  claim every violation in result { violation.rule == named.name }

  var violations = List<Violation>()
  for index, requirement in named.rule.requirements {
    breach = checker.find_breach(requirement, menu) else continue
    violations.push(Violation {
      rule: named.name,
      detail: @breach_text(breach, named, index, menu),
    })
  }

  violations
}

fn Plan.breach_text(self, breach: Breach, named: NamedRule, requirement: Int, menu: [Int]) -> Text {
  subject = named.subjects[requirement]
  match breach {
    :too_little(sum, least) =>
      "{subject} has {named.shown(sum)}, but needs at least {named.shown(least)}"
    :too_much(sum, most) =>
      "{subject} has {named.shown(sum)}, but may have at most {named.shown(most)}"
    :too_close(pairs) => pairs.map(pair => @close_pair_text(pair, menu)).join("; ")
  }
}

fn Plan.close_pair_text(self, pair: checker.ClosePair, menu: [Int]) -> Text {
  first = "{@layout.kitchen.entries[menu[pair.first.index]].name} on day {pair.first.day + 1}"
  second = "{@layout.kitchen.entries[menu[pair.second.index]].name} on day {pair.second.day + 1}"
  cycle = if pair.wraps { " of the next cycle" } else { "" }
  "{first} and {second}{cycle} are {pair.days_apart.with_noun("day", "days")} apart"
}
