// Restates every kind of rule in the one form that the solver works on: a sum with a ceiling.
//
// A menu that keeps a rule is proved to stay under the rule's caps. So if no menu can stay under
// them, none can keep the rule.
import ./problem {
  Amounts, Choices, fills, Requirement, Rule, Slot, Spacing, Total, amount_at, is_spaced, is_within,
  keeps, meets, serves, sum_over,
}
import ./stopping { stop_if }

// The amounts of the dishes in these slots may add up to `most`. An amount may be negative.
pub data Cap { slots: List<Int>, amounts: Amounts, most: Int }

pub spec fn is_under(cap: Cap, menu: [Int]) -> Bool {
  sum_over(cap.slots, cap.amounts.value, menu) <= cap.most
}

pub spec fn is_under_all(caps: [Cap], menu: [Int]) -> Bool {
  every cap in caps { is_under(cap, menu) }
}

// The menu is made from these choices, and is under every cap.
pub spec fn is_candidate(choices: [Choices], caps: [Cap], menu: [Int]) -> Bool {
  fills(choices, menu) and is_under_all(caps, menu)
}

pub fn least_amount(dishes: Choices, amounts: [Int]) -> Int {
  claim every dish in dishes.value { 0 <= dish < amounts.size and result <= amounts[dish] }

  var least = amounts[dishes.value[0]]
  for dish in dishes.value { least = min(least, amounts[dish]) }
  least
}

pub fn caps_of(rule: Rule, should_stop: fn() -> Bool) -> List<Cap> {
  claim every menu: [Int] {
    if succeeds and keeps(rule, menu) { is_under_all(result, menu) }
  }

  var caps = List<Cap>()
  for requirement in rule.requirements {
    stop_if(should_stop)
    caps.append(requirement_caps(requirement, should_stop))
  }

  caps
}

fn requirement_caps(requirement: Requirement, should_stop: fn() -> Bool) -> List<Cap> {
  claim every menu: [Int] {
    if succeeds and meets(requirement, menu) { is_under_all(result, menu) }
  }

  match requirement {
    :total(total) => total_caps(total)
    :spacing(spacing) => spacing_caps(spacing, should_stop)
  }
}

fn total_caps(total: Total) -> List<Cap> {
  claim every menu: [Int] {
    if is_within(total, menu) { is_under_all(result, menu) }
  }

  var caps = List<Cap>()
  if total.at_most is some(most) {
    caps.push(Cap { slots: total.slots, amounts: total.amounts, most })
  }

  if total.at_least is some(least) {
    negated = total.amounts.value.map(amount => -amount)

    caps.push(Cap { slots: total.slots, amounts: Frozen.of(negated), most: -least })
  }

  caps
}

// Each run of `days_apart` days has at most one serving, and so the cycle has room for only so
// many. The second cap follows from the first, but the solver would need a long search to see that.
fn spacing_caps(spacing: Spacing, should_stop: fn() -> Bool) -> List<Cap> {
  claim every menu: [Int] {
    if succeeds and is_spaced(spacing, menu) { is_under_all(result, menu) }
  }

  var caps: List<Cap> = [whole_cycle_cap(spacing)]
  if caps[0].most <= 1 { return caps }
  for at, slot in spacing.slots {
    if at > 0 and spacing.slots[at - 1].day == slot.day { continue }
    stop_if(should_stop)
    caps.push(run_cap(spacing, at))
  }

  caps
}

// The run that starts at this position in the spacing's slots. It visits only the run's own slots,
// or a long cycle's caps would take time in the square of its length.
fn run_cap(spacing: Spacing, first: Int) -> Cap {
  require 0 <= first < spacing.slots.size
  claim every menu: [Int] {
    if is_spaced(spacing, menu) { is_under(result, menu) }
  }

  start = spacing.slots[first].day
  var slots = List<Int>(), at = 0
  while at < spacing.slots.size {
    invariant every menu: [Int] {
      if is_spaced(spacing, menu) {
        sum = sum_over(slots, spacing.group.value, menu)
        sum == 0
          or (sum == 1 and any i in 0..at {
            serves(spacing, menu, i) and is_in_run(spacing, start, spacing.slots[i].day)
          })
      }
    }

    if is_in_run(spacing, start, spacing.slots[at].day) {
      slots.push(spacing.slots[at].index)
      at += 1
    } else if at < first {
      at = first  // The part that wrapped around has ended.
    } else {
      break
    }
  }

  Cap { slots, amounts: spacing.group, most: 1 }
}

// A run that reaches the end of the cycle goes on at its start.
pub fn is_in_run(spacing: Spacing, start: Int, day: Int) -> Bool {
  days_in = if day >= start { day - start } else { spacing.cycle_days - start + day }
  days_in < spacing.days_apart
}

fn whole_cycle_cap(spacing: Spacing) -> Cap {
  claim every menu: [Int] {
    if is_spaced(spacing, menu) { is_under(result, menu) }
  }

  slots = spacing.slots.map(slot => slot.index)
  prove every menu: [Int] {
    if is_spaced(spacing, menu) {
      sum_over(slots, spacing.group.value, menu) * spacing.days_apart <= spacing.cycle_days
    }
  } by {
    servings_fit_in_cycle(spacing, slots, menu, slots.size)
  }

  Cap { slots, amounts: spacing.group, most: spacing.cycle_days / spacing.days_apart }
}

spec fn are_indexes_of(spacing: Spacing, slots: [Int]) -> Bool {
  slots.size == spacing.slots.size
    and every i in 0..slots.size { slots[i] == spacing.slots[i].index }
}

// Each serving takes up `days_apart` days. They all fit in the cycle that ends where the last does.
proof fn servings_fit_in_cycle(spacing: Spacing, slots: [Int], menu: [Int], end: Int) {
  require is_spaced(spacing, menu), are_indexes_of(spacing, slots), 0 <= end <= slots.size
  claim sum_over(slots[..end], spacing.group.value, menu) * spacing.days_apart <= spacing.cycle_days

  if serves(spacing, menu, end - 1) {
    to = spacing.slots[end - 1].day + spacing.days_apart
    servings_fit_between(spacing, slots, menu, end, to - spacing.cycle_days, to)
  } else if end > 0 {
    servings_fit_in_cycle(spacing, slots, menu, end - 1)
  }
}

proof fn servings_fit_between(
  spacing: Spacing,
  slots: [Int],
  menu: [Int],
  end: Int,
  from: Int,
  to: Int,
) {
  require is_spaced(spacing, menu), are_indexes_of(spacing, slots), 0 <= end <= slots.size
  require from <= to
  require every i in 0..end {
    if serves(spacing, menu, i) { from <= spacing.slots[i].day <= to - spacing.days_apart }
  }

  claim sum_over(slots[..end], spacing.group.value, menu) * spacing.days_apart <= to - from

  if serves(spacing, menu, end - 1) {
    servings_fit_between(spacing, slots, menu, end - 1, from, spacing.slots[end - 1].day)
  } else if end > 0 {
    servings_fit_between(spacing, slots, menu, end - 1, from, to)
  }
}
