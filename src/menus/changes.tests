fn mains(day: Day, dishes: [Text]) -> List<Serving> {
  dishes.map(dish => Serving { day, meal: "lunch", course: "main", dish })
}

fn change(day: Day, going: [Text], coming: [Text]) -> Change {
  Change { day, meal: "lunch", course: "main", going, coming }
}

test "the order within a course is no change" {
  expect changes_between(mains(1, ["Pie", "Chili"]), mains(1, ["Chili", "Pie"])).is_empty()
}

test "a dish that was listed twice and stays once goes once" {
  expect changes_between(mains(1, ["Pie", "Pie"]), mains(1, ["Pie", "Chili"]))
    == [change(1, ["Pie"], ["Chili"])]
}

test "the dishes of a change are sorted by name" {
  expect changes_between(mains(1, ["Stew", "Ham", "Pie"]), mains(1, ["Tuna", "Pie", "Cod"]))
    == [change(1, ["Ham", "Stew"], ["Cod", "Tuna"])]
}

test "changes follow the new menu, and then courses that it lacks follow the old one" {
  before = mains(9, ["Ham"]) + mains(2, ["Cod"]) + mains(7, ["Pie"]) + mains(9, ["Eel"])
  expect changes_between(before, mains(1, ["Cod"]) + mains(2, ["Pie"])) == [
    change(1, [], ["Cod"]),
    change(2, ["Cod"], ["Pie"]),
    change(9, ["Eel", "Ham"], []),
    change(7, ["Pie"], []),
  ]
}
