// An exhaustive search. Given time it settles any problem, and it's proved to skip no menu.
import ./caps { Cap, is_candidate, is_under, least_amount }
import ./guide { Guide }
import ./problem { Choices, amount_at, fills, sum_over }

pub type Finding = menu(List<Int>) | no_menu | undecided

// Searches until the guide's work runs out. The dishes that it rules out are taken from `choices`,
// so that the next call doesn't try them again.
pub fn explore(
  edit choices: List<Choices>,
  caps: [Cap],
  edit guide: Guide,
  should_stop: fn() -> Bool,
) -> Finding {
  claim every menu: [Int] {
    if is_candidate(old choices, caps, menu) { result is not :no_menu and fills(choices, menu) }
  }

  loop {
    invariant every menu: [Int] {
      if is_candidate(old choices, caps, menu) { fills(choices, menu) }
    }

    if propagate(edit choices, caps, edit guide, should_stop) is some(finding) { return finding }
    (slot, first) = guide.pick(choices) else return :menu(choices.map(dishes => dishes.value[0]))
    if guide.work_left <= 0 or should_stop() { return :undecided }

    var trial = copy choices
    trial[slot] = Frozen.of(copy first)
    guide.note_narrowed(slot, first)

    finding = explore(edit trial, caps, edit guide, should_stop)
    if finding is not :no_menu { return finding }

    choices[slot] = Frozen.of(choices[slot].value.filter(dish => not first.has(dish)))
    guide.note_narrowed(slot, choices[slot].value)
  }
}

// Narrows the choices by each cap that the guide has queued. Returns none if the search can go on,
// and its finding at a dead end or when it's told to stop.
pub fn propagate(
  edit choices: List<Choices>,
  caps: [Cap],
  edit guide: Guide,
  should_stop: fn() -> Bool,
) -> Finding? {
  claim result is not some(:menu(_))
  claim every menu: [Int] {
    if is_candidate(old choices, caps, menu) {
      result is not some(:no_menu) and fills(choices, menu)
    }
  }

  while guide.next_cap() is some(index) {
    invariant every menu: [Int] {
      if is_candidate(old choices, caps, menu) { fills(choices, menu) }
    }

    if not narrow(edit choices, caps[index], edit guide) {
      guide.note_dead_end(index, caps[index])
      return :no_menu
    }

    if should_stop() { return :undecided }
  }

  none
}

// Drops each dish that would pass the cap even if the other slots had their lightest dishes.
// Returns false if the lightest dishes already pass it.
fn narrow(edit choices: List<Choices>, cap: Cap, edit guide: Guide) -> Bool {
  claim every menu: [Int] {
    if fills(old choices, menu) and is_under(cap, menu) { result and fills(choices, menu) }
  }

  amounts = cap.amounts.value
  var lightest = List<Int>(), room = cap.most
  for at, slot in cap.slots {
    invariant lightest.size == at and room == cap.most - lightest.sum()
    invariant every menu: [Int] {
      if fills(choices, menu) { are_floors(lightest, cap.slots[..at], amounts, menu) }
    }

    least = least_amount(choices[slot], amounts)
    lightest.push(least)
    room -= least
    guide.work_left -= 2 * choices[slot].value.size + 4
  }

  prove every menu: [Int] {
    if fills(choices, menu) and is_under(cap, menu) {
      room >= 0 and every at in 0..lightest.size {
        amount_at(amounts, menu, cap.slots[at]) <= lightest[at] + room
      }
    }
  }

  if room < 0 { return false }
  for at, slot in cap.slots {
    heaviest = lightest[at] + room
    if choices[slot].value.all(dish => amounts[dish] <= heaviest) { continue }
    choices[slot] = Frozen.of(choices[slot].value.filter(dish => amounts[dish] <= heaviest))
    guide.note_narrowed(slot, choices[slot].value)
  }

  true
}

spec fn are_floors(floors: [Int], slots: [Int], amounts: [Int], menu: [Int]) -> Bool {
  floors.size == slots.size
    and every at in 0..slots.size { floors[at] <= amount_at(amounts, menu, slots[at]) }
}
