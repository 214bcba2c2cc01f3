// What a dietitian's rules mean, in her own terms: servings of named dishes, in any order.
//
// These are the definitions that the library's claims are about. They're never run, and they know
// nothing of slots or of how the solver counts.
import ./calendar { Day, Place }
import ./kitchen { Dish }
import ./rules { Pin }

// A menu is a list of these.
pub data Serving { day: Day, meal: Text, course: Text, dish: Text }

pub spec fn place_of(serving: Serving) -> Place {
  Place { day: serving.day, meal: serving.meal, course: serving.course }
}

pub spec fn suits(dish: Dish, place: Place) -> Bool {
  dish.courses.has(place.course)
    and if dish.meals is some(meals) { meals.has(place.meal) } else { true }
}

pub spec fn has_no_dish_twice(menu: [Serving]) -> Bool {
  every serving in menu { repeats(menu, serving) <= 1 }
}

pub spec fn repeats(menu: [Serving], serving: Serving) -> Int {
  menu.count(other => is_repeat(serving, other))
}

pub spec fn is_repeat(a: Serving, b: Serving) -> Bool {
  a.day == b.day and a.meal == b.meal and a.dish == b.dish
}

pub spec fn keeps_pin(pin: Pin, menu: [Serving]) -> Bool {
  any serving in menu {
    is_pinned(pin, place_of(serving)) and serving.dish == pin.dish
  }
}

pub spec fn is_pinned(pin: Pin, place: Place) -> Bool {
  place.day == pin.day
    and (if pin.meal is some(meal) { place.meal == meal } else { true })
    and (if pin.course is some(course) { place.course == course } else { true })
}
