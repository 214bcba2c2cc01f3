// Reads a menu that's in use against today's slots.
//
// Order within a course doesn't count, so each dish of that menu is given a seat, and isn't offered
// in its course's other slots. Otherwise a search would try every order of every course.
import ./calendar { Place }
import ./changes { dishes_by_place }
import ./meaning { Serving }
import ./novelty { Former }
import ./problem { Choices }
import ./rules { Layout }
import ./stopping { stop_if }

pub fn former_dishes(layout: Layout, menu: [Serving], should_stop: fn() -> Bool) -> Former {
  served = dishes_by_place(menu)
  var former: Former = []
  for slot, place in layout.calendar.places {
    stop_if(should_stop)
    names = served.get(place) else []
    former.push(
      layout.choices[slot].value.filter(dish => names.has(layout.kitchen.entries[dish].name))
    )
  }

  former
}

// The serving whose seat each slot is. A slot that's nobody's seat has an empty dish.
pub fn seats_of(layout: Layout, menu: [Serving], former: Former) -> List<Serving> {
  listed = dishes_by_place(menu)
  var slots_of = Map<Place, List<Int>>()
  for slot, place in layout.calendar.places { slots_of.get_or_insert(place, []).push(slot) }

  var seats = layout.calendar.places.map(place => Serving {
    day: place.day,
    meal: place.meal,
    course: place.course,
    dish: "",
  })

  for place, slots in slots_of {
    var names: List<Text> = listed.get(place) else []
    if names.size > slots.size {
      names = former[slots[0]].map(dish => layout.kitchen.entries[dish].name)
    }

    // If too many could stay, those that get no seat may go in any of the slots.
    for at, name in names.first_items(slots.size) { seats[slots[at]].dish = name }
  }

  seats
}

// Each slot's choices, without the dishes that have a seat elsewhere in its course.
pub fn seated_choices(
  layout: Layout,
  seats: [Serving],
  should_stop: fn() -> Bool,
) -> List<Choices> {
  seated = dishes_by_place(seats)
  var choices = List<Choices>()
  for slot, place in layout.calendar.places {
    stop_if(should_stop)
    taken = seated.get(place) else []
    dishes = layout.choices[slot].value.filter(dish => {
      name = layout.kitchen.entries[dish].name
      name == seats[slot].dish or not taken.has(name)
    })

    // With none left, there's no menu, and the search will find that out.
    choices.push(if dishes.is_empty() { layout.choices[slot] } else { Frozen.of(dishes) })
  }

  choices
}
