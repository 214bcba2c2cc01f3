// Lays a cycle's meals out as slots, and finds the slots that a rule covers.
import json { Json }
import ./kitchen { Dish, Names }
import ./meaning { place_of, suits }
import ./mistake { Mistake, check_declared }
import ./problem { Days }

pub const max_days = 1000

// People count days from 1.
pub type Day = Int where it >= 1
pub type DayList = List<Day> where not it.is_empty(), "can't be empty"

pub data Meal {
  name: Text,
  courses: Names,         // A course that's listed twice offers a choice of two dishes.
  days: DayList? = none,  // With none, it's served every day.
}

Meal is Json { null_is_none = false }

// Where a slot is on the menu.
pub data Place { day: Day, meal: Text, course: Text }

pub Place is Shown {
  fn text(self) -> Text { "day {@day} {@meal} {@course}" }
}

// A dish at its place. A menu is a list of these.
pub data Serving { day: Day, meal: Text, course: Text, dish: Text }

pub fn Serving.place(self) -> Place { Place { day: @day, meal: @meal, course: @course } }

// The servings are listed slot by slot.
pub spec fn are_in_order(places: [Place], servings: [Serving]) -> Bool {
  servings.size == places.size
    and every slot, serving in servings { place_of(serving) == places[slot] }
}

// The part of the menu that a rule covers. What's left out isn't narrowed.
pub data Scope { days: DayList? = none, meals: Names? = none, courses: Names? = none }

// How often a limit starts again.
pub type Per = meal | day | week | cycle

pub data Period { name: Text, slots: List<Int> }

type PeriodId = meal(Day, Text) | day(Day) | week(Int) | cycle

PeriodId is Shown {
  fn text(self) -> Text {
    match self {
      :meal(day, meal) => "day {day} {meal}"
      :day(day) => "day {day}"
      :week(week) => "week {week}"
      :cycle => "the cycle"
    }
  }
}

pub type Calendar {
  pub readonly days: Days,
  pub readonly days_per_week: Days,
  pub readonly places: List<Place>,  // One for each slot, in the order that they're served.
  meal_names: List<Text>,
  course_names: List<Text>,
}
  claim every place in @places { place.day <= @days }

pub fn Calendar.new(days: Days, days_per_week: Days, meals: [Meal]) -> Calendar {
  proved require days <= max_days
  claim if succeeds {
    result.days == days
      and result.days_per_week == days_per_week
      and are_places_of(days, meals, result.places)
  }

  if meals.is_empty() { fail Mistake { message: "there are no meals" } }
  for meal in meals {
    check_days(meal.days else [], days, "the meal \"{meal.name}\"")
  }

  var places = List<Place>()
  for before in 0..days {
    invariant are_places_of(before, meals, places)

    places.append(places_on(before + 1, meals))
  }

  meal_names = meals.map(meal => meal.name)
  Calendar {
    days,
    days_per_week,
    places,
    meal_names,
    course_names: meals.flat_map(meal => meal.courses),
  }
}

fn places_on(day: Day, meals: [Meal]) -> List<Place> {
  claim every place: Place {
    if succeeds {
      result.count_of(place) == if place.day == day { dishes_due(meals, place) } else { 0 }
    }
  }

  var places = List<Place>(), served = Set<Text>()
  for meal in meals {
    if meal.days is some(listed) and not listed.has(day) { continue }
    if served.has(meal.name) {
      fail Mistake { message: "day {day} has \"{meal.name}\" twice" }
    }

    served.add(meal.name)
    places.append(places_in(day, meal))
  }

  places
}

fn places_in(day: Day, meal: Meal) -> List<Place> {
  claim every place: Place {
    result.count_of(place)
      == if place.day == day and place.meal == meal.name {
        meal.courses.count_of(place.course)
      } else {
        0
      }
  }

  meal.courses.map(course => Place { day, meal: meal.name, course })
}

pub fn check_days(listed: [Day], days: Days, user: Str) {
  for day in listed {
    if day > days {
      fail Mistake { message: "{user} names day {day}, but the cycle ends on day {days}" }
    }
  }
}

pub fn Calendar.check_scope(self, scope: Scope, user: Str) {
  check_days(scope.days else [], @days, user)
  check_declared(scope.meals else [], @meal_names, "meal", user)
  check_declared(scope.courses else [], @course_names, "course", user)
}

pub fn Scope.covers(self, place: Place) -> Bool {
  claim result == is_covered(self, place)

  if @days is some(days) and not days.has(place.day) { return false }
  if @meals is some(meals) and not meals.has(place.meal) { return false }
  if @courses is some(courses) and not courses.has(place.course) { return false }
  true
}

// The places where a dish may be served.
pub fn Scope.of_dish(dish: Dish) -> Scope { Scope { meals: dish.meals, courses: dish.courses } }

pub fn Calendar.has_place_for(self, dish: Dish, scope: Scope) -> Bool {
  claim result == any place in @places { suits(dish, place) and is_covered(scope, place) }

  suited = Scope.of_dish(dish)
  @places.any(place => suited.covers(place) and scope.covers(place))
}

// A rule that covers nothing is refused, since its author would believe that it was being kept.
pub fn Calendar.slots_in(self, scope: Scope, user: Str) -> List<Int> {
  claim if succeeds { result == slots_covered(scope, @places) }

  @check_scope(scope, user)
  var slots = List<Int>()
  for slot, place in @places {
    invariant slots == range_list(0, slot).filter(done => is_covered(scope, @places[done]))

    if scope.covers(place) { slots.push(slot) }
  }

  if slots.is_empty() {
    fail Mistake { message: "{user} covers nothing that's served" }
  }

  slots
}

// Splits slots into periods. A period that has none of them, such as a closed day, is left out.
pub fn Calendar.periods(self, slots: [Int], per: Per, user: Str) -> List<Period> {
  claim if succeeds { @are_periods_of(slots, per, result) }

  if per == :week and @days % @days_per_week != 0 {
    fail Mistake {
      message: "{user} is weekly, but {@days} days aren't whole weeks of {@days_per_week} (see days_per_week)",
    }
  }

  @split(slots, per)
}

pub fn Calendar.meals(self) -> List<Period> {
  claim @are_periods_of(range_list(0, @places.size), :meal, result)

  @split(List.filled_by(@places.size, slot => slot), :meal)
}

fn Calendar.split(self, slots: [Int], per: Per) -> List<Period> {
  claim @are_periods_of(slots, per, result)

  var members = Map<PeriodId, List<Int>>()
  for at, slot in slots {
    invariant every done in slots[..at] {
      0 <= done < @places.size and members.has(period_of(per, @days_per_week, @places[done]))
    }

    invariant every id, listed in members {
      listed.size > 0
        and listed
          == slots[..at].filter(done => period_of(per, @days_per_week, @places[done]) == id)
    }

    members.get_or_insert(period_of(per, @days_per_week, @places[slot]), []).push(slot)
  }

  prove every id, listed in members { @is_period_of(slots, per, listed) } by {
    same_id_same_period(self, slots, per, id, listed)
  }

  members.map((id, listed) => Period { name: "{id}", slots: listed })
}

fn period_of(per: Per, days_per_week: Days, place: Place) -> PeriodId {
  match per {
    :meal => :meal(place.day, place.meal)
    :day => :day(place.day)
    :week => :week((place.day - 1) / days_per_week + 1)
    :cycle => :cycle
  }
}

proof fn same_id_same_period(
  calendar: Calendar,
  slots: [Int],
  per: Per,
  id: PeriodId,
  listed: [Int],
) {
  require every slot in slots { 0 <= slot < calendar.places.size }
  require listed.size > 0,
    listed
      == slots.filter(slot => period_of(per, calendar.days_per_week, calendar.places[slot]) == id)
  claim calendar.is_period_of(slots, per, listed)

  prove every slot in slots {
    (period_of(per, calendar.days_per_week, calendar.places[slot]) == id)
      == calendar.are_together(per, listed[0], slot)
  }
}

// The list has each place as many times as it's due a dish in a cycle of this length.
pub spec fn are_places_of(days: Int, meals: [Meal], places: [Place]) -> Bool {
  every place: Place {
    places.count_of(place) == if place.day <= days { dishes_due(meals, place) } else { 0 }
  }
}

spec fn dishes_due(meals: [Meal], place: Place) -> Int {
  meals.sum(meal => {
    is_served = meal.name == place.meal
      and if meal.days is some(days) { days.has(place.day) } else { true }
    if is_served { meal.courses.count_of(place.course) } else { 0 }
  })
}

pub spec fn is_covered(scope: Scope, place: Place) -> Bool {
  (if scope.days is some(days) { days.has(place.day) } else { true })
    and (if scope.meals is some(meals) { meals.has(place.meal) } else { true })
    and (if scope.courses is some(courses) { courses.has(place.course) } else { true })
}

pub spec fn slots_covered(scope: Scope, places: [Place]) -> [Int] {
  range_list(0, places.size).filter(slot => is_covered(scope, places[slot]))
}

pub spec fn share_a_period(per: Per, days_per_week: Days, a: Place, b: Place) -> Bool {
  match per {
    :meal => a.day == b.day and a.meal == b.meal
    :day => a.day == b.day
    :week => a.day.ceil_div(days_per_week) == b.day.ceil_div(days_per_week)
    :cycle => true
  }
}

pub spec fn Calendar.are_together(self, per: Per, a: Int, b: Int) -> Bool {
  0 <= a < @places.size
    and 0 <= b < @places.size
    and share_a_period(per, @days_per_week, @places[a], @places[b])
}

// The members are one of these slots, with all of the others in its period.
pub spec fn Calendar.is_period_of(self, slots: [Int], per: Per, members: [Int]) -> Bool {
  members.size > 0 and members == slots.filter(slot => @are_together(per, members[0], slot))
}

pub spec fn Calendar.are_periods_of(self, slots: [Int], per: Per, periods: [Period]) -> Bool {
  (every period in periods { @is_period_of(slots, per, period.slots) }) and every slot in slots {
    any period in periods { period.slots.has(slot) }
  }
}
