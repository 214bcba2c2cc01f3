// Reads a menu that's in use against today's slots.
//
// Order within a course doesn't count, so each dish of that menu is given a seat, and isn't offered
// in its course's other slots. Otherwise a search would try every order of every course.
part lemmas/seating

import ./calendar { Place, Serving, are_in_order }
import ./changes { dishes_by_place }
import ./meaning { new_servings, place_of }
import ./novelty { Former, is_new, new_in }
import ./problem { Choices, fills }
import ./rules { Layout }
import ./stopping { stop_if }

pub fn former_dishes(layout: Layout, menu: [Serving], should_stop: fn() -> Bool) -> Former {
  claim every numbers: [Int] {
    every servings: [Serving] {
      if succeeds and layout.spells(numbers, servings) {
        new_in(result, numbers) == new_servings(menu, servings)
      }
    }
  }

  served = dishes_by_place(menu)
  var former: Former = []
  for slot, place in layout.calendar.places {
    invariant former.size == slot and every done, dishes in former {
      every dish in layout.choices[done].value {
        every serving: Serving {
          if is_at(layout, done, dish, serving) { dishes.has(dish) == menu.has(serving) }
        }
      }
    }

    stop_if(should_stop)
    names = served.get(place) else []
    former.push(
      layout.choices[slot].value.filter(dish => names.has(layout.kitchen.entries[dish].name))
    )
  }

  prove every numbers: [Int] {
    every servings: [Serving] {
      if layout.spells(numbers, servings) {
        new_in(former, numbers) == new_servings(menu, servings)
      }
    }
  } by {
    prove every slot, serving in servings {
      is_at(layout, slot, numbers[slot], serving)
        and is_new(former, numbers, slot) == not menu.has(serving)
    }

    counts_agree(former, numbers, menu, servings, servings.size)
  }

  former
}

// The serving whose seat each slot is. A slot that's nobody's seat has an empty dish.
pub fn seats_of(layout: Layout, menu: [Serving], former: Former) -> List<Serving> {
  claim are_in_order(layout.calendar.places, result)

  listed = dishes_by_place(menu)
  var slots_of = Map<Place, List<Int>>()
  for slot, place in layout.calendar.places { slots_of.get_or_insert(place, []).push(slot) }

  var seats = layout.calendar.places.map(place => Serving {
    day: place.day,
    meal: place.meal,
    course: place.course,
    dish: "",
  })

  for place, slots in slots_of {
    var names: List<Text> = listed.get(place) else []
    if names.size > slots.size {
      names = former[slots[0]].map(dish => layout.kitchen.entries[dish].name)
    }

    // If too many could stay, those that get no seat may go in any of the slots.
    for at, name in names.first_items(slots.size) { seats[slots[at]].dish = name }
  }

  seats
}

// Each slot's choices, without the dishes that have a seat elsewhere in its course.
pub fn seated_choices(
  layout: Layout,
  seats: [Serving],
  should_stop: fn() -> Bool,
) -> List<Choices> {
  proved require are_in_order(layout.calendar.places, seats)
  claim every menu: [Int] {
    every servings: [Serving] {
      if succeeds and layout.spells(menu, servings) and are_seated(seats, servings) {
        fills(result, menu)
      }
    }
  }

  seated = dishes_by_place(seats)
  var choices = List<Choices>()
  for slot, place in layout.calendar.places {
    invariant choices.size == slot and every done, offered in choices {
      every dish in layout.choices[done].value {
        every serving: Serving {
          if is_at(layout, done, dish, serving) and may_sit(seats, done, serving) {
            offered.value.has(dish)
          }
        }
      }
    }

    stop_if(should_stop)
    taken = seated.get(place) else []
    dishes = layout.choices[slot].value.filter(dish => {
      name = layout.kitchen.entries[dish].name
      name == seats[slot].dish or not taken.has(name)
    })

    // With none left, there's no menu, and the search will find that out.
    choices.push(if dishes.is_empty() { layout.choices[slot] } else { Frozen.of(dishes) })
  }

  choices
}
