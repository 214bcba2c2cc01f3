// Proves a problem impossible by counting, as in "28 lunches, but only 24 servings to go round".
//
// Multiply each cap by a weight and add them all up, and the result is one more cap that any menu
// has to stay under. If the lightest dish in every slot already passes it, there's no menu. The
// weights are only a guess, and the sum is worked out here in exact arithmetic.
import ./caps { Cap, is_under }
import ./problem { Amounts, Choices, amount_at, fills, sum_over }
import ./stopping { stop_if }

pub type Weight = i128 where it >= 0

// For each slot, what each of its choices adds to the weighted sum.
type Loads = List<List<i128>>

// A cap has one weight for all of it, or else a weight for each slot's amount.
pub type WeightedCap =
  | whole(cap: read Cap, weight: Weight)
  | by_slot(terms: List<Term>, amounts: Amounts, most: Int)

pub data Term { slot: Int, weight: Weight }

pub spec fn weighted_sum(terms: [Term], amounts: [Int], menu: [Int]) -> Int {
  terms.sum(term => term.weight * amount_at(amounts, menu, term.slot))
}

pub spec fn is_under_weighted(weighted: WeightedCap, menu: [Int]) -> Bool {
  match weighted {
    :whole(cap, _) => is_under(cap, menu)
    :by_slot(terms, amounts, most) => weighted_sum(terms, amounts.value, menu) <= most
  }
}

pub fn rules_out_every_menu(
  choices: [Choices],
  caps: [WeightedCap],
  should_stop: fn() -> Bool,
) -> Bool {
  claim every menu: [Int] {
    if succeeds and result and fills(choices, menu) {
      not caps.all(cap => is_under_weighted(cap, menu))
    }
  }

  var loads: Loads = choices.map(dishes => dishes.value.map(_ => i128(0))), most = i128(0)
  for weighted in caps {
    invariant has_shape(loads, choices) and every menu: [Int] {
      if fills(choices, menu) and caps.all(each => is_under_weighted(each, menu)) {
        total_load(loads, choices, menu, choices.size) <= most
      }
    }

    stop_if(should_stop)
    match weighted {
      :whole(cap, weight) => {
        add_cap(edit loads, choices, cap, weight)
        most += weight * cap.most
      }
      :by_slot(terms, amounts, ceiling) => {
        add_terms(edit loads, choices, terms, amounts.value)
        most += ceiling
      }
    }
  }

  least_load(loads, choices) > most
}

fn add_cap(edit loads: Loads, choices: [Choices], cap: Cap, weight: Weight) {
  proved require has_shape(loads, choices)
  claim has_shape(loads, choices)
  claim every menu: [Int] {
    if fills(choices, menu) {
      total_load(loads, choices, menu, choices.size)
        == total_load(old loads, choices, menu, choices.size)
          + weight * sum_over(cap.slots, cap.amounts.value, menu)
    }
  }

  for slot in cap.slots {
    add_term(edit loads, choices, Term { slot, weight }, cap.amounts.value)
  }
}

fn add_terms(edit loads: Loads, choices: [Choices], terms: [Term], amounts: [Int]) {
  proved require has_shape(loads, choices)
  claim has_shape(loads, choices)
  claim every menu: [Int] {
    if fills(choices, menu) {
      total_load(loads, choices, menu, choices.size)
        == total_load(old loads, choices, menu, choices.size) + weighted_sum(terms, amounts, menu)
    }
  }

  for term in terms { add_term(edit loads, choices, term, amounts) }
}

fn add_term(edit loads: Loads, choices: [Choices], term: Term, amounts: [Int]) {
  proved require has_shape(loads, choices)
  claim has_shape(loads, choices)
  claim every menu: [Int] {
    if fills(choices, menu) {
      total_load(loads, choices, menu, choices.size)
        == total_load(old loads, choices, menu, choices.size)
          + term.weight * amount_at(amounts, menu, term.slot)
    }
  }

  add_to_slot(edit loads[term.slot], choices[term.slot].value, amounts, term.weight)
}

fn add_to_slot(edit loads: List<i128>, dishes: [Int], amounts: [Int], weight: Weight) {
  claim loads.size == (old loads).size
  claim every at, dish in dishes {
    0 <= dish < amounts.size
      and at < loads.size
      and loads[at] == (old loads)[at] + weight * amounts[dish]
  }

  for at, dish in dishes { loads[at] += weight * amounts[dish] }
}

fn least_load(loads: Loads, choices: [Choices]) -> i128 {
  proved require has_shape(loads, choices)
  claim every menu: [Int] {
    if fills(choices, menu) { result <= total_load(loads, choices, menu, choices.size) }
  }

  var least = i128(0)
  for slot_loads in loads { least += slot_loads.min() else panic("a slot has a choice") }

  least
}

spec fn has_shape(loads: Loads, choices: [Choices]) -> Bool {
  loads.size == choices.size
    and every slot in 0..loads.size { loads[slot].size == choices[slot].value.size }
}

// What the menu's dishes add to the weighted sum, in the slots before `end`.
spec fn total_load(loads: Loads, choices: [Choices], menu: [Int], end: Int) -> Int {
  if end <= 0 { return 0 }
  total_load(loads, choices, menu, end - 1) + load_at(loads, choices, menu, end - 1)
}

spec fn load_at(loads: Loads, choices: [Choices], menu: [Int], slot: Int) -> Int {
  if not (0 <= slot < loads.size and slot < choices.size and slot < menu.size) { return 0 }
  at = choices[slot].value.find(menu[slot]) else return 0
  if at < loads[slot].size { Int(loads[slot][at]) } else { 0 }
}
