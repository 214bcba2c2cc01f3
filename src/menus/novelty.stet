// Counts the new servings of a menu in numbers, and how many of them can't be avoided.
import ./caps { Cap, least_amount }
import ./problem { Choices }

// For each slot, the dishes that it can hold without being a new serving.
pub type Former = List<List<Int>>

pub fn count_new(former: Former, menu: [Int]) -> Int {
  var count = 0
  for slot, dish in menu { count += Int(not former[slot].has(dish)) }
  count
}

// A menu has at least `least` new servings, and one more for each spare slot that has one.
pub data Floor { least: Int, is_spare: List<Bool> }

// Counts the slots that can no longer hold a former dish.
pub fn Floor.new(former: Former, choices: [Choices]) -> Floor {
  is_spare =
    List.filled_by(choices.size, slot => former[slot].any(dish => choices[slot].value.has(dish)))

  Floor { least: is_spare.count(each => not each), is_spare }
}

// Counts the spare slots that have to change to get under the cap, taking each to save `step`. A
// slot that could save more is given the rest for free, so any step is sound. The slots that could
// help are no longer spare, or another cap might count the same change again.
pub fn Floor.raise(edit self, former: Former, choices: [Choices], cap: Cap, step: Int) {
  require step > 0

  amounts = cap.amounts.value
  var excess = -cap.most
  for slot in cap.slots {
    excess += least_amount(choices[slot], amounts)
    if not @is_spare[slot] { continue }
    saving = saving_in(former[slot], choices[slot], amounts)
    if saving > 0 {
      excess += min(saving, step)
      @is_spare[slot] = false
    }
  }

  if excess > 0 { @least += excess.ceil_div(step) }
}

// The most that a new dish can take off a cap, compared with the lightest former dish on offer.
pub fn saving_in(former: [Int], dishes: Choices, amounts: [Int]) -> Int {
  var staying: Int? = none
  for dish in former {
    if dishes.value.has(dish) { staying = min(staying else amounts[dish], amounts[dish]) }
  }

  lightest = staying else return 0
  lightest - least_amount(dishes, amounts)
}
