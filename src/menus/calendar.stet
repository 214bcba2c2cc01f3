// Lays a cycle's meals out as slots, and finds the slots that a rule covers.
import json { Json }
import ./kitchen { Dish, Names }
import ./mistake { Mistake, check_declared }
import ./problem { Days }

// People count days from 1.
pub type Day = Int where it >= 1
pub type DayList = List<Day> where not it.is_empty(), "can't be empty"

pub data Meal is Json {
  name: Text,
  courses: Names,         // A course that's listed twice offers a choice of two dishes.
  days: DayList? = none,  // With none, it's served every day.
}

// Where a slot is on the menu.
pub data Place { day: Day, meal: Text, course: Text }

pub Place is Shown {
  fn text(self) -> Text { "day {@day} {@meal} {@course}" }
}

// The part of the menu that a rule covers. What's left out isn't narrowed.
pub data Scope { days: DayList? = none, meals: Names? = none, courses: Names? = none }

// How often a limit starts again.
pub type Per = meal | day | week | cycle

pub data Period { name: Text, slots: List<Int> }

pub type Calendar {
  pub readonly days: Days,
  days_per_week: Days,
  pub readonly places: List<Place>,  // One for each slot, in the order that they're served.
  meal_names: List<Text>,
  course_names: List<Text>,
}

pub fn Calendar.new(days: Days, days_per_week: Days, meals: [Meal]) -> Calendar {
  if meals.is_empty() { fail Mistake { message: "there are no meals" } }
  for meal in meals {
    check_days(meal.days else [], days, "the meal \"{meal.name}\"")
  }

  var places = List<Place>()
  for day in 1..=days {
    var served = Set<Text>()
    for meal in meals {
      if meal.days is some(listed) and not listed.has(day) { continue }
      if served.has(meal.name) {
        fail Mistake { message: "day {day} has \"{meal.name}\" twice" }
      }

      served.add(meal.name)
      for course in meal.courses { places.push(Place { day, meal: meal.name, course }) }
    }
  }

  meal_names = meals.map(meal => meal.name)
  Calendar {
    days,
    days_per_week,
    places,
    meal_names,
    course_names: meals.flat_map(meal => meal.courses),
  }
}

fn check_days(listed: [Day], days: Days, user: Str) {
  for day in listed {
    if day > days {
      fail Mistake { message: "{user} names day {day}, but the cycle ends on day {days}" }
    }
  }
}

pub fn Calendar.check_scope(self, scope: Scope, user: Str) {
  check_days(scope.days else [], @days, user)
  check_declared(scope.meals else [], @meal_names, "meal", user)
  check_declared(scope.courses else [], @course_names, "course", user)
}

pub fn Scope.covers(self, place: Place) -> Bool {
  if @days is some(days) and not days.has(place.day) { return false }
  if @meals is some(meals) and not meals.has(place.meal) { return false }
  if @courses is some(courses) and not courses.has(place.course) { return false }
  true
}

// The places where a dish may be served.
pub fn Scope.of_dish(dish: Dish) -> Scope { Scope { meals: dish.meals, courses: dish.courses } }

// A rule that covers nothing is refused, since its author would believe that it was being kept.
pub fn Calendar.slots_in(self, scope: Scope, user: Str) -> List<Int> {
  @check_scope(scope, user)
  var slots = List<Int>()
  for slot, place in @places {
    if scope.covers(place) { slots.push(slot) }
  }

  if slots.is_empty() {
    fail Mistake { message: "{user} covers nothing that's served" }
  }

  slots
}

// Splits slots into periods. A period that has none of them, such as a closed day, is left out.
pub fn Calendar.periods(self, slots: [Int], per: Per, user: Str) -> List<Period> {
  if per == :week and @days % @days_per_week != 0 {
    fail Mistake {
      message: "{user} is weekly, but {@days} days aren't whole weeks of {@days_per_week} (see days_per_week)",
    }
  }

  @split(slots, per)
}

pub fn Calendar.meals(self) -> List<Period> {
  @split(List.filled_by(@places.size, slot => slot), :meal)
}

fn Calendar.split(self, slots: [Int], per: Per) -> List<Period> {
  var by_name = Map<Text, List<Int>>()
  for slot in slots {
    place = @places[slot]
    name = match per {
      :meal => "day {place.day} {place.meal}"
      :day => "day {place.day}"
      :week => "week {(place.day - 1) / @days_per_week + 1}"
      :cycle => "the cycle"
    }

    by_name.get_or_insert(name, []).push(slot)
  }

  by_name.map((name, members) => Period { name, slots: members })
}
