// A menu problem in numbers, and what it means for a menu to solve it.
//
// A slot is one place for a dish, such as the side at lunch on day 3. Slots, dishes and days are
// numbered from 0, and a menu lists the dish in each slot. The spec functions here are the
// definitions that the claims of the checker and the solver are about.

pub type Days = Int where it >= 1

pub data Slot { index: Int, day: Int }

// The dishes that one slot may hold.
pub type Choices = Frozen<Dishes>
pub type Dishes = List<Int> where not it.is_empty()

// A number for each dish. It's shared, since a daily rule uses the same one on every day.
pub type Amounts = Frozen<List<Int>>

// Bounds on a sum over some slots, such as the oven hours of one day.
pub data Total { slots: List<Int>, amounts: Amounts, at_least: Int? = none, at_most: Int? = none }

// Keeps the servings of a group of dishes apart. A dish is in the group if its amount is 1.
pub data Spacing { slots: List<Slot>, group: Amounts, days_apart: Days, cycle_days: Days }
  where every slot in slots { 0 <= slot.day < cycle_days },
    every i in 1..slots.size { slots[i - 1].day <= slots[i].day },
    every amount in group.value { amount == 0 or amount == 1 }

pub type Requirement = total(Total) | spacing(Spacing)

// One of the dietitian's rules. A daily rule has a requirement for each day.
pub data Rule { requirements: List<Requirement> }

pub data Problem { choices: List<Choices>, rules: List<Rule> }

// Every slot holds one of its choices.
pub spec fn fills(choices: [Choices], menu: [Int]) -> Bool {
  menu.size == choices.size and every slot in 0..menu.size { choices[slot].value.has(menu[slot]) }
}

pub spec fn amount_at(amounts: [Int], menu: [Int], slot: Int) -> Int {
  if 0 <= slot < menu.size and 0 <= menu[slot] < amounts.size { amounts[menu[slot]] } else { 0 }
}

pub spec fn sum_over(slots: [Int], amounts: [Int], menu: [Int]) -> Int {
  slots.sum(slot => amount_at(amounts, menu, slot))
}

pub spec fn is_within(total: Total, menu: [Int]) -> Bool {
  sum = sum_over(total.slots, total.amounts.value, menu)
  (if total.at_least is some(least) { least <= sum } else { true })
    and (if total.at_most is some(most) { sum <= most } else { true })
}

// The menu serves one of the group in the spacing's slot at this position.
pub spec fn serves(spacing: Spacing, menu: [Int], at: Int) -> Bool {
  0 <= at < spacing.slots.size
    and amount_at(spacing.group.value, menu, spacing.slots[at].index) == 1
}

// Any two servings are far enough apart, both inside the cycle and across its end. A serving also
// has to be far enough from itself in the next cycle.
pub spec fn is_spaced(spacing: Spacing, menu: [Int]) -> Bool {
  every later in 0..spacing.slots.size {
    every earlier in 0..=later {
      if serves(spacing, menu, earlier) and serves(spacing, menu, later) {
        gap = spacing.slots[later].day - spacing.slots[earlier].day
        (earlier == later or gap >= spacing.days_apart)
          and spacing.cycle_days - gap >= spacing.days_apart
      } else {
        true
      }
    }
  }
}

pub spec fn meets(requirement: Requirement, menu: [Int]) -> Bool {
  match requirement {
    :total(total) => is_within(total, menu)
    :spacing(spacing) => is_spaced(spacing, menu)
  }
}

pub spec fn keeps(rule: Rule, menu: [Int]) -> Bool {
  every requirement in rule.requirements { meets(requirement, menu) }
}

pub spec fn solves(problem: Problem, menu: [Int]) -> Bool {
  fills(problem.choices, menu) and every rule in problem.rules { keeps(rule, menu) }
}

// What a diner sees. However many times the cycle is served, two servings of a spaced group are
// never too close on the calendar.
pub proof fn stays_apart_forever(spacing: Spacing, menu: [Int], a: Int, b: Int, cycles_later: Int) {
  require is_spaced(spacing, menu), serves(spacing, menu, a), serves(spacing, menu, b)
  require a != b or cycles_later != 0
  claim (spacing.slots[b].day + cycles_later * spacing.cycle_days - spacing.slots[a].day).abs()
    >= spacing.days_apart
}
