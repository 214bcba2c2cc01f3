import random { Rng }

test "a dish's line has each of its allergens and unknowns, and says none only if it has neither" {
  contains: List<Text> = each([], ["milk"], ["milk", "tree nut"], [""])
  unlabeled: List<Text> = each([], ["stock"], ["stock", "Pie"])
  [_, line] = allergen_table([AllergenReport { dish: "Soup", contains, unlabeled }]).lines()
    else panic("there's a heading and a line")
  expect line.starts_with("Soup") and (contains + unlabeled).all(name => line.contains(name))
  expect line.contains("UNKNOWN") == not unlabeled.is_empty()
  expect line.contains("none") == (contains + unlabeled).is_empty()
}

test "a clash says so if time ran out while it was being narrowed" {
  is_minimal = each(true, false)
  expect clash_text(Clash { rules: ["Fish apart"], needed: [], is_minimal })
      .contains("Time ran out")
    == not is_minimal
}

test "a clash lists its needed rules apart only if it was cut short and has some" {
  rules: List<Text> = ["Beef", "Fish", "Pasta"]
  whole = "No menu is possible. With these dishes, these rules can't all be kept:\n- Beef\n- Fish\n- Pasta\n"
  cut_short = whole + "Time ran out while narrowing the list, so some of them may play no part.\n"
  expect clash_text(Clash { rules, needed: rules, is_minimal: true }) == whole
  expect clash_text(Clash { rules, needed: [], is_minimal: false }) == cut_short
  expect clash_text(Clash { rules, needed: ["Beef", "Pasta"], is_minimal: false })
    == cut_short
      + "Leave out any one of these, and the other rules above can all be kept:\n- Beef\n- Pasta\n"
}

test "a menu's file reads back as the same menu, whatever its names" (menu: List<Serving>) {
  expect read_menu(menu_csv(menu)) == menu
}

test "a menu's table has each dish on the line of its own day and meal" {
  menu = read_menu(
    "day,meal,course,dish\n1,lunch,main,Cod\n1,lunch,side,Peas\n1,tea,main,Pie\n2,lunch,main,Ham"
  )

  expect menu_table(menu) == "Day 1  lunch  Cod  Peas\nDay 1  tea    Pie\nDay 2  lunch  Ham\n"
}

fn cells_of(menu: [Serving]) -> List<List<Text>> { csv.rows(menu_csv(menu), ',') }

fn file_of(rows: [List<Text>]) -> Text { rows.map(row => row.join(",")).join("\n") }

const two_servings: List<Serving> = [
  Serving { day: 1, meal: "lunch", course: "main", dish: "Cod" },
  Serving { day: 2, meal: "tea", course: "side", dish: "Peas" },
]

// The two servings' columns, and perhaps notes and empty ones, in any order.
fn random_sheet(edit rng: Rng) -> List<List<Text>> {
  var columns = List.filled_by(4, at => cells_of(two_servings).map(row => row[at]))
  if rng.chance(0.5) { columns.push(["notes", "Ham", ""]) }
  for _ in 0..rng.below(3) { columns.push(["", "", ""]) }
  rng.shuffle(edit columns)
  List.filled_by(3, line => columns.map(column => column[line]))
}

// All that's written, outside the first column of notes.
fn written_in(rows: [List<Text>]) -> List<Text> {
  notes = rows[0].find("notes")
  var written = List<Text>()
  for row in rows {
    for at, cell in row {
      if at != notes and not cell.is_empty() { written.push(cell) }
    }
  }

  written.sorted()
}

test "notes, empty columns and the order of columns don't change a menu" (seed: u64) {
  var rng = random.new(seed)
  expect read_menu(file_of(random_sheet(edit rng))) == two_servings
}

test "whatever is written anywhere in a file is read or refused, unless it's a note" (seed: u64) {
  var rng = random.new(seed)
  var rows = random_sheet(edit rng)
  if rng.chance(0.3) { rows.push(List.filled(rows[0].size, "")) }
  for _ in 0..rng.between(1, 2) {
    edit row = rows[rng.below(rows.size)]
    at = rng.below(row.size + 1)
    row.grow_to(at + 1, "")
    row[at] = rng.choice(["Pie", "3", " ", "dish", "notes", "Notes"]) else panic("there are words")
  }

  menu = read_menu(file_of(rows)) catch _ { return }
  expect written_in(cells_of(menu)) == written_in(rows)
}

test "a repeated column is named by its heading, and one past the headings by its position" {
  heading = each("dish", "notes")
  expect read_menu("day,meal,course,dish,notes,{heading}\n1,lunch,main,Cod,,") fails Mistake {
    message,
  } and message == "column 6 is headed \"{heading}\", as an earlier one is"

  expect read_menu("day,meal,course,dish\n1,lunch,main,Cod\n2,lunch,main,Ham,,Pie") fails Mistake {
    message: "column 6 has no heading, but isn't empty on line 3",
  }
}

test "a revision is said to have the fewest only if it was shown to" {
  (is_fewest, standing) =
    each((true, "No menu has fewer."), (false, "Time ran out, so a menu with fewer may exist."))

  change = Change { day: 2, meal: "tea", course: "side", going: [], coming: ["Kale", "Peas"] }
  expect revision_text(Revision { menu: [], changes: [change], new_servings: 2, is_fewest })
    == "New servings: 2. {standing}\n- day 2 tea side: nothing -> Kale, Peas\n"
}

test "a list of days has both ends of each range, and its ranges may overlap" {
  expect read_days("1-5,8", 8) == [1, 2, 3, 4, 5, 8]
  expect read_days("3,2-4,4-4", 4).sorted() == [2, 3, 4]
}

test "a list of days is refused for anything but days and ranges of the cycle" {
  list = each("", ",", "1,", "-1", "1-", "1-2-3", "+1", "1, 2", "1.5", "one")
  expect read_days(list, 9) fails Mistake { message } and message.contains("isn't a list of days")
  expect read_days("1-99999999999999999999", 9) fails Mistake { message }
    and message.contains("outside the cycle")
}

test "notes read back as they were written, whatever they hold" (first: Text, second: Text) {
  notes: List<Note> = [
    Note { serving: two_servings[0], text: first },
    Note { serving: two_servings[1], text: second },
  ]
  expect read_sheet(menu_csv(two_servings, first_notes(notes)))
    == Sheet { menu: two_servings, notes }
}

test "a serving that's listed twice has its first note that isn't empty" {
  (first, kept) = each(("early", "early"), ("", "late"))
  sheet = read_sheet(
    "day,meal,notes,course,dish,,\n1,lunch,{first},main,Cod,,\n,,,,,,\n1,lunch,late,main,Cod,,"
  )

  expect menu_csv(two_servings, first_notes(sheet.notes else []))
    == "day,meal,course,dish,notes\n1,lunch,main,Cod,{kept}\n2,tea,side,Peas,\n"
}

test "a menu has a column of notes just if the file that it came from did" {
  header = each("day,meal,course,dish\n", "day,meal,course,dish,notes\n")
  expect menu_csv([], read_sheet(header).notes.map(notes => first_notes(notes))) == header
}
