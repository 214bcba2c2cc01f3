import ./sheets { read_sheet }

test "a dish's line has each of its allergens and unknowns, and says none only if it has neither" {
  contains: List<Text> = each([], ["milk"], ["milk", "tree nut"], [""])
  unlabeled: List<Text> = each([], ["stock"], ["stock", "Pie"])
  [_, line] = allergen_table([AllergenReport { dish: "Soup", contains, unlabeled }]).lines()
    else panic("there's a heading and a line")
  expect line.starts_with("Soup") and (contains + unlabeled).all(name => line.contains(name))
  expect line.contains("UNKNOWN") == not unlabeled.is_empty()
  expect line.contains("none") == (contains + unlabeled).is_empty()
}

test "a clash says so if time ran out while it was being narrowed" {
  is_minimal = each(true, false)
  expect clash_text(Clash { rules: ["Fish apart"], needed: [], is_minimal })
      .contains("Time ran out")
    == not is_minimal
}

test "a clash lists its needed rules apart only if it was cut short and has some" {
  rules: List<Text> = ["Beef", "Fish", "Pasta"]
  whole = "No menu is possible. With these dishes, these rules can't all be kept:\n- Beef\n- Fish\n- Pasta\n"
  cut_short = whole + "Time ran out while narrowing the list, so some of them may play no part.\n"
  expect clash_text(Clash { rules, needed: rules, is_minimal: true }) == whole
  expect clash_text(Clash { rules, needed: [], is_minimal: false }) == cut_short
  expect clash_text(Clash { rules, needed: ["Beef", "Pasta"], is_minimal: false })
    == cut_short
      + "Leave out any one of these, and the other rules above can all be kept:\n- Beef\n- Pasta\n"
}

test "a menu's table has each dish on the line of its own day and meal" {
  sheet = read_sheet(
    "day,meal,course,dish\n1,lunch,main,Cod\n1,lunch,side,Peas\n1,tea,main,Pie\n2,lunch,main,Ham"
  )

  expect menu_table(sheet.menu) == "Day 1  lunch  Cod  Peas\nDay 1  tea    Pie\nDay 2  lunch  Ham\n"
}

test "a revision is said to have the fewest only if it was shown to" {
  (is_fewest, standing) =
    each((true, "No menu has fewer."), (false, "Time ran out, so a menu with fewer may exist."))

  change = Change { day: 2, meal: "tea", course: "side", going: [], coming: ["Kale", "Peas"] }
  expect revision_text(Revision { menu: [], changes: [change], new_servings: 2, is_fewest })
    == "New servings: 2. {standing}\n- day 2 tea side: nothing -> Kale, Peas\n"
}

test "a list of days has both ends of each range, and its ranges may overlap" {
  expect read_days("1-5,8", 8) == [1, 2, 3, 4, 5, 8]
  expect read_days("3,2-4,4-4", 4).sorted() == [2, 3, 4]
}

test "a list of days is refused for anything but days and ranges of the cycle" {
  list = each("", ",", "1,", "-1", "1-", "1-2-3", "+1", "1, 2", "1.5", "one")
  expect read_days(list, 9) fails Mistake { message } and message.contains("isn't a list of days")
  expect read_days("1-99999999999999999999", 9) fails Mistake { message }
    and message.contains("outside the cycle")
}
