// Two weeks of two days. Lunch has two mains, and there's a supper on day 2.
fn sample() -> Calendar {
  Calendar(4, 2, [
    Meal { name: "lunch", courses: ["main", "main"], days: [1, 2, 4] },
    Meal { name: "supper", courses: ["soup"], days: [2] },
  ])
}

fn periods_of(scope: Scope, per: Per) -> List<(Text, List<Int>)> {
  calendar = sample()
  periods = calendar.periods(calendar.slots_in(scope, "it"), per, "it")
  periods.map(period => (period.name, period.slots))
}

test "slots are in the order that they're served" {
  expect sample().places.map(place => "{place}")[2..6]
    == ["day 2 lunch main", "day 2 lunch main", "day 2 supper soup", "day 4 lunch main"]
}

test "periods leave out the days on which nothing in scope is served" {
  expect periods_of(Scope {}, :day) == [("day 1", [0, 1]), ("day 2", [2, 3, 4]), ("day 4", [5, 6])]
  expect periods_of(Scope { days: [2] }, :meal) == [("day 2 lunch", [2, 3]), ("day 2 supper", [4])]
  expect periods_of(Scope { meals: ["lunch"] }, :week)
    == [("week 1", [0, 1, 2, 3]), ("week 2", [5, 6])]
  expect periods_of(Scope { courses: ["soup"] }, :cycle) == [("the cycle", [4])]
}

test "a scope that's misspelled or covers nothing is refused" {
  scope = each(
    Scope { days: [1, 5] },
    Scope { days: [3] },
    Scope { meals: ["lunch", "tea"] },
    Scope { courses: ["main", "cake"] },
    Scope { meals: ["lunch"], courses: ["soup"] },
  )

  expect periods_of(scope, :day) fails Mistake { .. }
}

test "a weekly rule needs whole weeks" {
  calendar = Calendar(10, 7, [Meal { name: "lunch", courses: ["main"] }])
  expect calendar.periods([0], :week, "it") fails Mistake { .. }
}

test "a meal may differ from day to day, but is served once a day" {
  small = Meal { name: "lunch", courses: ["main"], days: [1] }
  large = Meal { name: "lunch", courses: ["main", "side"], days: [2] }
  expect Calendar(2, 7, [small, large]).places.size == 3
  expect Calendar(2, 7, [small, small]) fails Mistake { message: `day 1 has "lunch" twice` }
  expect Calendar(1, 7, [small, large]) fails Mistake { .. }
  expect Calendar(1, 7, []) fails Mistake { message: "there are no meals" }
}
