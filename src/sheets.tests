import random { Rng }

test "a menu's file reads back as the same menu, whatever its names" (menu: List<Serving>) {
  expect read_sheet(Sheet { menu }.to_csv()).menu == menu
}

fn cells_of(menu: [Serving]) -> List<List<Text>> { csv.rows(Sheet { menu }.to_csv(), ',') }

fn file_of(rows: [List<Text>]) -> Text { rows.map(row => row.join(",")).join("\n") }

const two_servings: List<Serving> = [
  Serving { day: 1, meal: "lunch", course: "main", dish: "Cod" },
  Serving { day: 2, meal: "tea", course: "side", dish: "Peas" },
]

// The two servings' columns, and perhaps notes and empty ones, in any order.
fn random_sheet(edit rng: Rng) -> List<List<Text>> {
  var columns = List.filled_by(4, at => cells_of(two_servings).map(row => row[at]))
  if rng.chance(0.5) { columns.push(["notes", "Ham", ""]) }
  for _ in 0..rng.below(3) { columns.push(["", "", ""]) }
  rng.shuffle(edit columns)
  List.filled_by(3, line => columns.map(column => column[line]))
}

// All that's written, outside the first column of notes.
fn written_in(rows: [List<Text>]) -> List<Text> {
  notes = rows[0].find("notes")
  var written = List<Text>()
  for row in rows {
    for at, cell in row {
      if at != notes and not cell.is_empty() { written.push(cell) }
    }
  }

  written.sorted()
}

test "notes, empty columns and the order of columns don't change a menu" (seed: u64) {
  var rng = random.new(seed)
  expect read_sheet(file_of(random_sheet(edit rng))).menu == two_servings
}

test "whatever is written anywhere in a file is read or refused, unless it's a note" (seed: u64) {
  var rng = random.new(seed)
  var rows = random_sheet(edit rng)
  if rng.chance(0.3) { rows.push(List.filled(rows[0].size, "")) }
  for _ in 0..rng.between(1, 2) {
    edit row = rows[rng.below(rows.size)]
    at = rng.below(row.size + 1)
    row.grow_to(at + 1, "")
    row[at] = rng.choice(["Pie", "3", " ", "dish", "notes", "Notes"]) else panic("there are words")
  }

  sheet = read_sheet(file_of(rows)) catch _ { return }
  expect written_in(cells_of(sheet.menu)) == written_in(rows)
}

test "a repeated column is named by its heading, and one past the headings by its position" {
  heading = each("dish", "notes")
  expect read_sheet("day,meal,course,dish,notes,{heading}\n1,lunch,main,Cod,,") fails Mistake {
    message,
  } and message == "column 6 is headed \"{heading}\", as an earlier one is"

  expect read_sheet("day,meal,course,dish\n1,lunch,main,Cod\n2,lunch,main,Ham,,Pie") fails Mistake {
    message: "column 6 has no heading, but isn't empty on line 3",
  }
}

test "a missing column is named, and so is one of notes that may have been meant for it" {
  expect read_sheet("day,meal,course,notes\n1,lunch,main,Cod") fails Mistake {
    message: "dish: there's no column with this name (no field matches 'notes'), on line 1",
  }
}

test "notes read back as they were written, whatever they hold" (first: Text, second: Text) {
  notes: List<Note> = [
    Note { serving: two_servings[0], text: first },
    Note { serving: two_servings[1], text: second },
  ]
  sheet = Sheet { menu: two_servings, notes }
  expect read_sheet(sheet.to_csv()) == sheet
}

test "a serving that's listed twice has its first note that isn't empty" {
  (first, kept) = each(("early", "early"), ("", "late"))
  sheet = read_sheet(
    "day,meal,notes,course,dish,,\n1,lunch,{first},main,Cod,,\n,,,,,,\n1,lunch,late,main,Cod,,"
  )

  expect Sheet { ..sheet, menu: two_servings }.to_csv()
    == "day,meal,course,dish,notes\n1,lunch,main,Cod,{kept}\n2,tea,side,Peas,\n"
}

test "a menu has a column of notes just if the file that it came from did" {
  header = each("day,meal,course,dish\n", "day,meal,course,dish,notes\n")
  expect read_sheet(header).to_csv() == header
}

// Notes and servings are read apart, so both have to skip the same rows.
test "a blank row never shifts a note to another serving" {
  blank = each("", ",,,,", `"","","","",""`)
  var lines: List<Text> = ["notes,day,meal,course,dish", "a,1,lunch,main,Cod", "b,2,tea,side,Peas"]
  for _ in 0..2 { lines.insert(each(1..lines.size + 1), blank) }
  expect read_sheet(lines.join("\n")).notes
    == [Note { serving: two_servings[0], text: "a" }, Note { serving: two_servings[1], text: "b" }]
}
