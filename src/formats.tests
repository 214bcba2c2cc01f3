test "a dish's line has each of its allergens and unknowns, and says none only if it has neither" {
  contains: List<Text> = each([], ["milk"], ["milk", "tree nut"], [""])
  unlabeled: List<Text> = each([], ["stock"], ["stock", "Pie"])
  [_, line] = allergen_table([AllergenReport { dish: "Soup", contains, unlabeled }]).lines()
    else panic("there's a heading and a line")
  expect line.starts_with("Soup") and (contains + unlabeled).all(name => line.contains(name))
  expect line.contains("UNKNOWN") == not unlabeled.is_empty()
  expect line.contains("none") == (contains + unlabeled).is_empty()
}

test "a clash says so if time ran out while it was being narrowed" {
  is_minimal = each(true, false)
  expect clash_text(Clash { rules: ["Fish apart"], is_minimal }).contains("Time ran out")
    == not is_minimal
}

test "a menu's file reads back as the same menu, whatever its names" (menu: List<Serving>) {
  expect read_menu(menu_csv(menu)) == menu
}

test "a menu's table has each dish on the line of its own day and meal" {
  menu = read_menu(
    "day,meal,course,dish\n1,lunch,main,Cod\n1,lunch,side,Peas\n1,tea,main,Pie\n2,lunch,main,Ham"
  )

  expect menu_table(menu) == "Day 1  lunch  Cod  Peas\nDay 1  tea    Pie\nDay 2  lunch  Ham\n"
}
