// Counts the new servings of a menu in numbers, and how many of them can't be avoided.
import ./caps { Cap, is_under, least_amount }
import ./problem { Choices, amount_at, fills, sum_over }

// For each slot, the dishes that it can hold without being a new serving.
pub type Former = List<List<Int>>

pub spec fn is_new(former: Former, menu: [Int], slot: Int) -> Bool {
  not (0 <= slot < former.size and slot < menu.size and former[slot].has(menu[slot]))
}

pub spec fn new_in(former: Former, menu: [Int]) -> Int {
  range_list(0, menu.size).count(slot => is_new(former, menu, slot))
}

pub fn count_new(former: Former, menu: [Int]) -> Int {
  claim result == new_in(former, menu)

  var count = 0
  for slot, dish in menu { count += Int(not former[slot].has(dish)) }

  count
}

// A menu has at least `least` new servings, and one more for each spare slot that has one.
pub data Floor { least: Int, is_spare: List<Bool> }

pub spec fn Floor.holds(self, former: Former, menu: [Int]) -> Bool {
  @is_spare.size == menu.size
    and @least + spare_new(@is_spare, former, menu) <= new_in(former, menu)
}

pub spec fn spare_new(is_spare: [Bool], former: Former, menu: [Int]) -> Int {
  range_list(0, is_spare.size).count(slot => is_spare[slot] and is_new(former, menu, slot))
}

// Counts the slots that can no longer hold a former dish.
pub fn Floor.new(former: Former, choices: [Choices]) -> Floor {
  claim every menu: [Int] {
    if fills(choices, menu) { result.holds(former, menu) }
  }

  is_spare =
    List.filled_by(choices.size, slot => former[slot].any(dish => choices[slot].value.has(dish)))

  prove every menu: [Int] {
    if fills(choices, menu) {
      is_spare.count(each => not each) + spare_new(is_spare, former, menu) == new_in(former, menu)
    }
  } by {
    new_is_spare_or_not(is_spare, former, menu, menu.size)
  }

  Floor { least: is_spare.count(each => not each), is_spare }
}

// Counts the spare slots that have to change to get under the cap, taking each to save `step`. A
// slot that could save more is given the rest for free, so any step is sound. The slots that could
// help are no longer spare, or another cap might count the same change again.
pub fn Floor.raise(edit self, former: Former, choices: [Choices], cap: Cap, step: Int) {
  require step > 0
  claim every menu: [Int] {
    if fills(choices, menu) and is_under(cap, menu) and (old self).holds(former, menu) {
      @holds(former, menu)
    }
  }

  amounts = cap.amounts.value
  var excess = -cap.most
  for at, slot in cap.slots {
    invariant every menu: [Int] {
      if fills(choices, menu) {
        changes = spare_new(old @is_spare, former, menu) - spare_new(@is_spare, former, menu)
        changes >= 0
          and sum_over(cap.slots[..at], amounts, menu) + step * changes >= excess + cap.most
      }
    }

    lightest = least_amount(choices[slot], amounts)
    excess += lightest
    if not @is_spare[slot] { continue }
    saving = (least_former(former[slot], choices[slot], amounts) else lightest) - lightest
    if saving > 0 {
      excess += min(saving, step)
      spec before = @is_spare
      @is_spare[slot] = false
      prove every menu: [Int] {
        spare_new(@is_spare, former, menu)
          == spare_new(before, former, menu) - Int(is_new(former, menu, slot))
      } by {
        one_less_is_spare(before, @is_spare, former, menu, slot)
      }
    }
  }

  if excess > 0 { @least += excess.ceil_div(step) }
}

// The smallest amount among the former dishes that are still on offer.
pub fn least_former(former: [Int], dishes: Choices, amounts: [Int]) -> Int? {
  claim are_at_least(former, dishes, amounts, result)

  var least: Int? = none
  for dish in former {
    if dishes.value.has(dish) { least = min(least else amounts[dish], amounts[dish]) }
  }

  least
}

spec fn are_at_least(former: [Int], dishes: Choices, amounts: [Int], least: Int?) -> Bool {
  every dish in former {
    if dishes.value.has(dish) {
      0 <= dish < amounts.size and least is some(amount) and amount <= amounts[dish]
    }
  }
}

proof fn new_is_spare_or_not(is_spare: [Bool], former: Former, menu: [Int], end: Int) {
  require 0 <= end <= is_spare.size
  require every slot, spare in is_spare { spare or is_new(former, menu, slot) }
  claim is_spare[..end].count(each => not each)
      + range_list(0, end).count(slot => is_spare[slot] and is_new(former, menu, slot))
    == range_list(0, end).count(slot => is_new(former, menu, slot))

  if end > 0 { new_is_spare_or_not(is_spare, former, menu, end - 1) }
}

proof fn one_less_is_spare(before: [Bool], after: [Bool], former: Former, menu: [Int], slot: Int) {
  require 0 <= slot < before.size, before[slot], after == before.with_item_at(slot, false)
  claim spare_new(after, former, menu)
    == spare_new(before, former, menu) - Int(is_new(former, menu, slot))

  count_differs_at(
    range_list(0, before.size),
    slot,
    each => before[each] and is_new(former, menu, each),
    each => after[each] and is_new(former, menu, each),
  )
}
