// What a dietitian's rules mean, in her own terms: servings of named dishes, in any order.
//
// These are the definitions that the library's claims are about. They're never run, and they know
// nothing of slots or of how the solver counts.
import ./calendar { Day, Place, Scope, is_covered }
import ./kitchen { Dish, Selection, is_selected }
import ./pantry { Ingredients }
import ./rules { Pin, SpacingRule }

// A menu is a list of these.
pub data Serving { day: Day, meal: Text, course: Text, dish: Text }

// The ingredients and the dishes, as they were described.
pub spec data Cookbook { ingredients: Ingredients, dishes: Map<Text, Dish> }

pub spec fn place_of(serving: Serving) -> Place {
  Place { day: serving.day, meal: serving.meal, course: serving.course }
}

pub spec fn suits(dish: Dish, place: Place) -> Bool {
  dish.courses.has(place.course)
    and if dish.meals is some(meals) { meals.has(place.meal) } else { true }
}

pub spec fn has_no_dish_twice(menu: [Serving]) -> Bool {
  every serving in menu { repeats(menu, serving) <= 1 }
}

pub spec fn repeats(menu: [Serving], serving: Serving) -> Int {
  menu.count(other => is_repeat(serving, other))
}

pub spec fn is_repeat(a: Serving, b: Serving) -> Bool {
  a.day == b.day and a.meal == b.meal and a.dish == b.dish
}

pub spec fn keeps_pin(pin: Pin, menu: [Serving]) -> Bool {
  any serving in menu {
    is_pinned(pin, place_of(serving)) and serving.dish == pin.dish
  }
}

pub spec fn is_pinned(pin: Pin, place: Place) -> Bool {
  place.day == pin.day
    and (if pin.meal is some(meal) { place.meal == meal } else { true })
    and (if pin.course is some(course) { place.course == course } else { true })
}

pub spec fn is_picked(cookbook: Cookbook, selection: Selection, name: Str) -> Bool {
  cookbook.dishes.get(name) is some(dish)
    and is_selected(cookbook.ingredients, selection, name, dish)
}

// However many times the cycle is served, two similar servings are never too close on the calendar.
// That goes for a serving and its own repeat in a later cycle too.
pub spec fn keeps_spacing(
  cookbook: Cookbook,
  days: Int,
  spacing: SpacingRule,
  menu: [Serving],
) -> Bool {
  every a in menu {
    every b in menu {
      if are_similar(cookbook, spacing, a, b) {
        is_one_serving = a == b and menu.count_of(a) == 1
        stay_apart(a.day, b.day, is_one_serving, days, spacing.days_apart)
      }
    }
  }
}

pub spec fn stay_apart(a: Int, b: Int, is_one_serving: Bool, days: Int, days_apart: Int) -> Bool {
  opaque
  every cycles_later: Int {
    (is_one_serving and cycles_later == 0) or (b + cycles_later * days - a).abs() >= days_apart
  }
}

pub spec fn are_similar(cookbook: Cookbook, spacing: SpacingRule, a: Serving, b: Serving) -> Bool {
  scope = Scope { meals: spacing.meals, courses: spacing.courses }
  is_covered(scope, place_of(a))
    and is_picked(cookbook, spacing.dishes, a.dish)
    and is_covered(scope, place_of(b))
    and is_picked(cookbook, spacing.dishes, b.dish)
    and (a.dish == b.dish or not spacing.each_dish)
}
