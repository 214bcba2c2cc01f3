// A menu's file, which is CSV and may have a column of notes.
import csv
import ./menus/meaning { exchanged }
import ./menus/menus { Day, Mistake, Serving, after_swap }

data Row { day: Day, meal: Text, course: Text, dish: Text }
data NotedRow { day: Day, meal: Text, course: Text, dish: Text, notes: Text }

Row is csv.Csv
NotedRow is csv.Csv

// What one row has in its column of notes.
pub data Note { serving: Serving, text: Text }

// The one note that each serving is printed with.
pub type Notes = Map<Serving, Text>

// A menu's file. Its notes are in the order of its rows, and are none if it has no column for them.
pub data Sheet { menu: List<Serving>, notes: List<Note>? }

pub fn read_sheet(text: Str) -> Sheet {
  menu = read_menu(text)
  notes = read_notes(text) catch e { fail Mistake { message: "{e}" } }
  Sheet { menu, notes }
}

pub fn read_menu(text: Str) -> List<Serving> {
  rows = {
    check_columns(text)
    csv.decode<Row>(text, ',')
  } catch e {
    fail Mistake { message: "{e}" }
  }

  rows.map(row => Serving { day: row.day, meal: row.meal, course: row.course, dish: row.dish })
}

fn read_notes(text: Str) -> List<Note>? {
  var reader = csv.reader(text, ',')
  if not (reader.next() and reader.row.has("notes")) { return none }
  csv.decode<NotedRow>(text, ',').map(row => Note {
    serving: Serving { day: row.day, meal: row.meal, course: row.course, dish: row.dish },
    text: row.notes,
  })
}

// Each serving has the first of its notes that isn't empty.
pub fn first_notes(notes: [Note]) -> Notes {
  // A note never moves to another serving.
  claim every serving, text in result {
    any note in notes { note.serving == serving and note.text == text }
  }

  var first = Map<Serving, Text>()
  for note in notes {
    if not note.text.is_empty() and not first.has(note.serving) { first[note.serving] = note.text }
  }

  first
}

// The notes that this menu's file won't have, in their order.
pub fn dropped_notes(notes: [Note], menu: [Serving]) -> List<Note> {
  // Each note either stays with its serving or is listed, and never both.
  claim every note in notes {
    stays = menu.has(note.serving) and first_notes(notes).get(note.serving) == note.text
    note.text.is_empty() or stays != result.has(note)
  }

  (served, first) = (Set.of(menu), first_notes(notes))
  notes.filter(note => {
    not note.text.is_empty()
      and not (served.has(note.serving) and first.get(note.serving) == note.text)
  })
}

// Each note moves with its serving.
pub fn notes_after_swap(notes: Notes, a: Day, b: Day) -> Notes {
  claim every serving: Serving { result.get(exchanged(serving, a, b)) == notes.get(serving) }

  var moved = Map<Serving, Text>()
  for serving, note in notes { moved[after_swap(serving, a, b)] = note }
  moved
}

// Decoding skips any column that Row lacks, so a dish that's written there would go unchecked.
fn check_columns(text: Str) {
  var reader = csv.reader(text, ',')
  if not reader.next() { return }
  headings = reader.row
  check_headings(headings)

  while reader.next() {
    for at, cell in reader.row {
      has_heading = at < headings.size and not headings[at].is_empty()
      if not has_heading and not cell.is_empty() {
        fail Mistake {
          message: "column {at + 1} has no heading, but isn't empty on line {reader.line}",
        }
      }
    }
  }
}

fn check_headings(headings: [Text]) {
  known = csv.column_names<Row>() + ["notes"]
  for at, heading in headings {
    if heading.is_empty() { continue }
    column = "column {at + 1} is headed \"{heading}\""
    if not known.has(heading) {
      fail Mistake { message: "{column}, which isn't one of: {known.join(", ")}" }
    }

    if headings[..at].has(heading) { fail Mistake { message: "{column}, as an earlier one is" } }
  }
}

pub fn menu_csv(menu: [Serving], notes: Notes? = none) -> Text {
  var writer = csv.Writer.for_programs(',', :lf)
  writer.write_row(
    if notes is none { csv.column_names<Row>() } else { csv.column_names<NotedRow>() }
  )
  for serving in menu {
    var cells: List<Text> = ["{serving.day}", serving.meal, serving.course, serving.dish]
    if notes is some(written) { cells.push(written.get(serving) else "") }
    writer.write_row(cells)
  }

  writer.take_text()
}
