// Finds where a menu breaks a problem's rules.
import ./problem {
  Choices, Problem, Requirement, Slot, Spacing, Total, fills, is_spaced, is_within, keeps, meets,
  serves, solves, sum_over,
}

pub type Breach =
  | too_little(sum: Int, least: Int)
  | too_much(sum: Int, most: Int)
  | too_close(List<ClosePair>)

// Two servings in a row. `second` is in the next cycle if the pair wraps.
pub data ClosePair { first: Slot, second: Slot, days_apart: Int, wraps: Bool }

pub fn is_solution(problem: Problem, menu: [Int]) -> Bool {
  claim result == solves(problem, menu)

  if not is_filled(problem.choices, menu) { return false }
  for rule in problem.rules {
    for requirement in rule.requirements {
      if find_breach(requirement, menu) is not none { return false }
    }
  }

  true
}

fn is_filled(choices: [Choices], menu: [Int]) -> Bool {
  claim result == fills(choices, menu)

  if menu.size != choices.size { return false }
  for slot, dish in menu {
    if not choices[slot].value.has(dish) { return false }
  }

  true
}

pub fn find_breach(requirement: Requirement, menu: [Int]) -> Breach? {
  claim (result is none) == meets(requirement, menu)

  match requirement {
    :total(total) => total_breach(total, menu)
    :spacing(spacing) => {
      pairs = close_pairs(spacing, menu)
      if pairs.is_empty() { none } else { :too_close(pairs) }
    }
  }
}

fn total_breach(total: Total, menu: [Int]) -> Breach? {
  claim (result is none) == is_within(total, menu)

  var sum = 0
  for slot in total.slots { sum += total.amounts.value[menu[slot]] }

  if total.at_least is some(least) and sum < least { return :too_little(sum, least) }
  if total.at_most is some(most) and sum > most { return :too_much(sum, most) }
  none
}

// Compares each serving with the next one, and the last with the first of the next cycle.
fn close_pairs(spacing: Spacing, menu: [Int]) -> List<ClosePair> {
  claim result.is_empty() == is_spaced(spacing, menu)

  var pairs = List<ClosePair>(), first = -1, last = -1
  for at, slot in spacing.slots {
    invariant (first == -1 and last == -1)
      or (0 <= first <= last < at and serves(spacing, menu, first) and serves(spacing, menu, last))
    invariant every i in 0..at {
      if serves(spacing, menu, i) { first <= i <= last }
    }

    if spacing.group.value[menu[slot.index]] == 0 { continue }
    if first == -1 {
      first = at
    } else {
      previous = spacing.slots[last]
      days_apart = slot.day - previous.day
      if days_apart < spacing.days_apart {
        pairs.push(ClosePair { first: previous, second: slot, days_apart, wraps: false })
      }
    }

    last = at
  }

  if first != -1 {
    (ending, opening) = (spacing.slots[last], spacing.slots[first])
    days_apart = spacing.cycle_days - ending.day + opening.day
    if days_apart < spacing.days_apart {
      pairs.push(ClosePair { first: ending, second: opening, days_apart, wraps: true })
    }
  }

  pairs
}
