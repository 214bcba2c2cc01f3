// Why seats rule out no menu, but only other orders of it.
part of seating

// The serving is this dish in this slot.
spec fn is_at(layout: Layout, slot: Int, dish: Int, serving: Serving) -> Bool {
  0 <= slot < layout.calendar.places.size
    and place_of(serving) == layout.calendar.places[slot]
    and 0 <= dish < layout.kitchen.entries.size
    and serving.dish == layout.kitchen.entries[dish].name
}

proof fn counts_agree(
  former: Former,
  numbers: [Int],
  in_use: [Serving],
  servings: [Serving],
  end: Int,
) {
  require 0 <= end <= servings.size
  require every slot, serving in servings {
    is_new(former, numbers, slot) == not in_use.has(serving)
  }

  claim range_list(0, end).count(slot => is_new(former, numbers, slot))
    == new_servings(in_use, servings[..end])

  if end > 0 { counts_agree(former, numbers, in_use, servings, end - 1) }
}

spec fn may_sit(seats: [Serving], slot: Int, serving: Serving) -> Bool {
  seats.get(slot) == serving or not seats.has(serving)
}

pub spec fn are_seated(seats: [Serving], servings: [Serving]) -> Bool {
  every slot, serving in servings { may_sit(seats, slot, serving) }
}

pub spec fn is_seating_of(
  places: [Place],
  seats: [Serving],
  servings: [Serving],
  seated: [Serving],
) -> Bool {
  are_in_order(places, seated) and are_seated(seats, seated) and is_permutation(seated, servings)
}

spec fn out_of_seats(seats: [Serving], servings: [Serving]) -> Int {
  range_list(0, servings.size).count(slot => seats.get(slot) != servings[slot])
}

// A serving that's in the wrong slot swaps with the one in its seat, until none is.
pub proof fn can_be_seated(places: [Place], seats: [Serving], servings: [Serving]) {
  require are_in_order(places, seats), are_in_order(places, servings)
  require every serving in servings { servings.count_of(serving) <= 1 }
  decreases out_of_seats(seats, servings)
  claim any seated: [Serving] { is_seating_of(places, seats, servings, seated) }

  if range_list(0, servings.size).first_where(slot => not may_sit(seats, slot, servings[slot]))
      is some(slot) {
    if seats.find(servings[slot]) is some(seat) {
      swapped = servings.swapped(slot, seat)
      prove servings[seat] != servings[slot]
      swap_seats_one(seats, servings, slot, seat)
      permutation_swapped(servings, slot, seat)
      can_be_seated(places, seats, swapped)

      // Whatever seats the swapped servings also seats these.
      prove every seated: [Serving] {
        if is_seating_of(places, seats, swapped, seated) {
          is_seating_of(places, seats, servings, seated)
        }
      }
    }
  } else {
    // None is in the wrong slot, so they are their own seating.
    prove is_seating_of(places, seats, servings, servings)
  }
}

proof fn swap_seats_one(seats: [Serving], servings: [Serving], slot: Int, seat: Int) {
  require seats.size == servings.size, 0 <= slot < seats.size, 0 <= seat < seats.size
  require seats[seat] == servings[slot],
    seats[slot] != servings[slot],
    seats[seat] != servings[seat]
  claim out_of_seats(seats, servings.swapped(slot, seat)) < out_of_seats(seats, servings)
}
