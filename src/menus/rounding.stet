// Caps that follow from another one only because dishes are served whole. An oven with 3.5 hours
// has room for 1.75 two-hour dishes by plain arithmetic, but really for one. A proof by counting
// can't see that unless it's given as a cap of its own.
import ./caps { Cap, is_under, is_under_all }
import ./problem { amount_at, sum_over }

pub fn rounded_caps(cap: Cap) -> List<Cap> {
  claim every menu: [Int] {
    if is_under(cap, menu) { is_under_all(result, menu) }
  }

  var caps = List<Cap>()
  for divisor in useful_divisors(cap) { caps.push(divided(cap, divisor)) }

  caps
}

// Any divisor is sound, but each makes more work, so these are the few that tend to matter.
fn useful_divisors(cap: Cap) -> List<Int> {
  if cap.most.abs() <= 1 { return [] }
  sizes = cap.amounts.value.filter(amount => amount != 0).map(amount => amount.abs())
  var common_factor = 0
  for size in sizes { common_factor = common_factor.gcd(size) }

  var divisors: List<Int?> = [common_factor]
  if cap.most < 0 {
    divisors.push(sizes.max())  // A minimum takes at least so many dishes.
  } else {
    divisors.push(sizes.min())  // A maximum allows at most so many,

    // and only one of the large ones.
    divisors.push(sizes.filter(size => size > cap.most / 2).min())
  }

  different = Set.of(divisors.filter_map(divisor => divisor)).keys()
  different.filter(divisor => divisor > 1 and cap.most % divisor != 0)
}

fn divided(cap: Cap, divisor: Int) -> Cap {
  require divisor > 0
  claim every menu: [Int] {
    if is_under(cap, menu) { is_under(result, menu) }
  }

  amounts = cap.amounts.value.map(amount => amount.floor_div(divisor))
  prove every menu: [Int] {
    sum_over(cap.slots, amounts, menu) * divisor <= sum_over(cap.slots, cap.amounts.value, menu)
  } by {
    sum_of_floors(cap.slots, amounts, cap.amounts.value, divisor, menu)
  }

  Cap { slots: cap.slots, amounts: Frozen.of(amounts), most: cap.most.floor_div(divisor) }
}

proof fn sum_of_floors(slots: [Int], floors: [Int], amounts: [Int], divisor: Int, menu: [Int]) {
  require floors.size == amounts.size
  require every dish in 0..floors.size { floors[dish] * divisor <= amounts[dish] }
  claim sum_over(slots, floors, menu) * divisor <= sum_over(slots, amounts, menu)

  if slots.last() is some(last) {
    sum_of_floors(slots[..slots.size - 1], floors, amounts, divisor, menu)
  }
}
