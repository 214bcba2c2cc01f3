// Small problems, and a brute-force answer to them, for the tests of the solver's parts.
import random
import ./caps { Cap }
import ./problem { Choices, Problem, Rule, Total }

pub fn any_of(dish_count: Size, slot_count: Size) -> List<Choices> {
  List.filled(slot_count, Frozen.of(List.filled_by(dish_count, dish => dish)))
}

// Each dish may be served only once in these slots.
pub fn once_each(dish_count: Size, slot_count: Size) -> List<Cap> {
  List.filled_by(dish_count, dish => Cap {
    slots: List.filled_by(slot_count, slot => slot),
    amounts: Frozen.of(List.filled_by(dish_count, other => Int(other == dish))),
    most: 1,
  })
}

// Five slots and three dishes, with caps that can be met about half of the time.
pub fn random_caps(seed: u64) -> (List<Choices>, List<Cap>) {
  var rng = random.new(seed)
  choices: List<Choices> =
    List.filled_by(5, _ => Frozen.of(rng.sample([0, 1, 2], Size(rng.between(2, 3)))))
  caps = List.filled_by(5, _ => Cap {
    slots: rng.sample([0, 1, 2, 3, 4], Size(rng.between(2, 5))),
    amounts: Frozen.of(List.filled_by(3, _ => rng.between(-3, 3))),
    most: rng.between(-1, 4),
  })

  (choices, caps)
}

// Each cap becomes a rule of its own.
pub fn problem_of(choices: [Choices], caps: [Cap]) -> Problem {
  rules = caps.map(cap => Rule {
    requirements: [:total(Total { slots: cap.slots, amounts: cap.amounts, at_most: cap.most })],
  })

  Problem { choices, rules }
}

pub fn fits(choices: [Choices], caps: [Cap], menu: [Int]) -> Bool {
  for slot, dishes in choices {
    if not dishes.value.has(menu[slot]) { return false }
  }

  caps.all(cap => cap.slots.sum(slot => cap.amounts.value[menu[slot]]) <= cap.most)
}

pub fn every_menu(choices: [Choices]) -> List<List<Int>> {
  var menus: List<List<Int>> = [[]]
  for dishes in choices {
    menus = menus.flat_map(start => dishes.value.map(dish => start + [dish]))
  }

  menus
}

pub fn can_fit(choices: [Choices], caps: [Cap]) -> Bool {
  every_menu(choices).any(menu => fits(choices, caps, menu))
}

// Former dishes for the slots of `random_caps`. Most have one, and some have none or two.
pub fn random_former(seed: u64) -> List<List<Int>> {
  var rng = random.new(~seed)
  List.filled_by(5, _ => rng.sample([0, 1, 2], if rng.chance(0.7) { 1 } else { rng.below(3) }))
}
