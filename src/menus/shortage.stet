// Proves that there are too few dishes for a spacing, where closed days stop some of them from
// coming as often as its caps allow.
//
// In three weeks at 10 days apart, a dish comes at most twice, and a Wednesday's only once if
// weekends are closed. So let a Wednesday's serving weigh 2 and any other 1, and no dish can take
// more than 2. The weights come from a guessed tour, and what one dish can take is proved here.
import ./caps { is_in_run }
import ./problem {
  Choices, Problem, Slot, Spacing, fills, is_spaced, keeps, serves, solves, sum_over,
}
import ./stopping { stop_if }
import ./tour { Tour, find_tour }
import ./weighing {
  Term, Weight, WeightedCap, is_under_weighted, rules_out_every_menu, weighted_sum,
}

// `choices` may be fewer than the problem's own.
pub fn is_short_of_dishes(problem: Problem, choices: [Choices], should_stop: fn() -> Bool) -> Bool {
  claim every menu: [Int] {
    if succeeds and result and fills(choices, menu) { not solves(problem, menu) }
  }

  for rule in problem.rules {
    var spacings = List<Spacing>()
    for requirement in rule.requirements {
      invariant every menu: [Int] {
        if keeps(rule, menu) { are_all_spaced(spacings, menu) }
      }

      stop_if(should_stop)
      if requirement is :spacing(spacing) { spacings.push(spacing) }
    }

    if are_too_few(spacings, choices, should_stop) { return true }
  }

  false
}

// Dishes that share their slots, as those of one course do, are only counted once.
fn are_too_few(spacings: [Spacing], choices: [Choices], should_stop: fn() -> Bool) -> Bool {
  claim every menu: [Int] {
    if succeeds and result and fills(choices, menu) { not are_all_spaced(spacings, menu) }
  }

  var counted = Set<List<Slot>>()
  for spacing in spacings {
    stop_if(should_stop)
    if counted.has(spacing.slots) { continue }
    counted.add(spacing.slots)
    (tour, dishes) = guess(spacing, choices, should_stop) else continue

    var caps = List<WeightedCap>()
    for rival in spacings {
      invariant every menu: [Int] {
        if are_all_spaced(spacings, menu) {
          every cap in caps { is_under_weighted(cap, menu) }
        }
      }

      stop_if(should_stop)
      if dishes.any(dish => rival.group.value[dish] == 1) { caps.push(weighted_cap(rival, tour)) }
    }

    if caps.size == dishes.size and rules_out_every_menu(choices, caps, should_stop) { return true }
  }

  false
}

spec fn are_all_spaced(spacings: [Spacing], menu: [Int]) -> Bool {
  every spacing in spacings { is_spaced(spacing, menu) }
}

// The dishes that are on offer in the spacing's slots, and a tour that may show them to be too few.
fn guess(spacing: Spacing, choices: [Choices], should_stop: fn() -> Bool) -> (Tour, List<Int>)? {
  var served = List.filled(spacing.cycle_days, 0)
  for slot in spacing.slots { served[slot.day] += 1 }

  // If all days are alike, or no dish can come twice, the spacing's caps leave nothing out.
  if served.min() == served.max() or spacing.days_apart > spacing.cycle_days / 2 { return none }
  var dishes = Set<Int>()
  for slot in spacing.slots {
    stop_if(should_stop)
    dishes.extend(choices[slot.index].value)
  }

  (try find_tour(served, spacing.days_apart, dishes.size), dishes.keys())
}

// Each of the tour's runs holds at most one serving. If a serving is in a run on every lap, there's
// room for `times` of them, with `spare` runs left over. So a serving weighs the number of runs
// that it's in beyond those spare ones, and a dish that comes more often has to take lighter days.
fn weighted_cap(spacing: Spacing, tour: Tour) -> WeightedCap {
  require tour.laps > 0, tour.starts.all(start => 0 <= start < spacing.cycle_days)
  claim every menu: [Int] {
    if is_spaced(spacing, menu) { is_under_weighted(result, menu) }
  }

  (times, spare) = (tour.starts.size / tour.laps, tour.starts.size % tour.laps)
  full = tour.laps - spare
  var terms = List<Term>()
  spec var weighed: [Int] = []
  for at, slot in spacing.slots {
    invariant every menu: [Int] {
      weight = weighted_sum(terms, spacing.group.value, menu)
      servings = sum_over(weighed, spacing.group.value, menu)
      weight <= full * servings
        and weight + spare * servings <= runs_used(spacing, tour.starts, menu, at)
    }

    runs = tour.starts.count(start => is_in_run(spacing, start, slot.day))
    if runs > spare {
      terms.push(Term { slot: slot.index, weight: Weight(min(runs - spare, full)) })
      spec weighed = weighed + [slot.index]
    }
  }

  prove every menu: [Int] {
    if is_spaced(spacing, menu) {
      weighted_sum(terms, spacing.group.value, menu) <= full * times
    }
  } by {
    each_run_is_used_once(spacing, tour.starts, menu)

    // Up to `times` servings can all be full ones. Each one more uses up `spare` runs for nothing.
    cases sum_over(weighed, spacing.group.value, menu) <= times
  }

  :by_slot(terms, spacing.group, full * times)
}

// Adds up how many of these runs each serving is in, over the spacing's slots before `end`.
spec fn runs_used(spacing: Spacing, starts: [Int], menu: [Int], end: Int) -> Int {
  if end <= 0 { return 0 }
  earlier = runs_used(spacing, starts, menu, end - 1)
  if not serves(spacing, menu, end - 1) { return earlier }
  earlier + starts.count(start => is_in_run(spacing, start, spacing.slots[end - 1].day))
}

proof fn each_run_is_used_once(spacing: Spacing, starts: [Int], menu: [Int]) {
  require is_spaced(spacing, menu), every start in starts { 0 <= start < spacing.cycle_days }
  claim runs_used(spacing, starts, menu, spacing.slots.size) <= starts.size

  runs_add_up(spacing, starts, menu, spacing.slots.size)
  if starts.last() is some(last) {
    each_run_is_used_once(spacing, starts[..starts.size - 1], menu)
    run_is_used_once(spacing, last, menu, spacing.slots.size)
  }
}

proof fn runs_add_up(spacing: Spacing, starts: [Int], menu: [Int], end: Int) {
  require every start in starts { 0 <= start < spacing.cycle_days }
  claim runs_used(spacing, starts, menu, end)
    == if starts.last() is some(last) {
      runs_used(spacing, starts[..starts.size - 1], menu, end)
        + runs_used(spacing, [last], menu, end)
    } else {
      0
    }

  if end > 0 { runs_add_up(spacing, starts, menu, end - 1) }
}

proof fn run_is_used_once(spacing: Spacing, start: Int, menu: [Int], end: Int) {
  require is_spaced(spacing, menu), 0 <= start < spacing.cycle_days
  claim runs_used(spacing, [start], menu, end) == 0
    or (runs_used(spacing, [start], menu, end) == 1 and any at in 0..end {
      serves(spacing, menu, at) and is_in_run(spacing, start, spacing.slots[at].day)
    })

  if end > 0 { run_is_used_once(spacing, start, menu, end - 1) }
}
