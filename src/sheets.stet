// A menu's file, which is CSV and may have a column of notes.
import csv
import ./menus/meaning { exchanged }
import ./menus/menus { Day, Mistake, Serving, after_swap }

const notes_heading = "notes"

// The columns that every file has.
data Row { day: Day, meal: Text, course: Text, dish: Text }

Row is csv.Csv

// What one row has in its column of notes.
pub data Note { serving: Serving, text: Text }

// The notes are in the order of the rows that they were read from, and are none if there was no
// column for them. Once the menu has been revised, some may be for servings that it doesn't have.
pub data Sheet { menu: List<Serving>, notes: List<Note>? = none }

pub fn read_sheet(text: Str) -> Sheet {
  (written, rows) = (read_other_columns(text), csv.decode<Row>(text, ',')) catch e {
    fail Mistake { message: "{e}" }
  }

  menu =
    rows.map(row => Serving { day: row.day, meal: row.meal, course: row.course, dish: row.dish })
  notes = written.map(texts => {
    List.filled_by(menu.size, at => Note { serving: menu[at], text: texts[at] })
  })

  Sheet { menu, notes }
}

// Decoding skips any column that Row lacks, so a dish that's written there would go unchecked. This
// refuses any such column but the notes, which it returns. It skips blank rows, as decoding does.
fn read_other_columns(text: Str) -> List<Text>? {
  var reader = csv.reader(text, ',')
  if not reader.next() { return none }
  headings = reader.row
  check_headings(headings)

  var notes = List<Text>()
  while reader.next() {
    if reader.row.all(cell => cell.is_empty()) { continue }
    for at, cell in reader.row {
      has_heading = at < headings.size and not headings[at].is_empty()
      if has_heading and headings[at] == notes_heading { notes.push(cell) }
      if not has_heading and not cell.is_empty() {
        fail Mistake {
          message: "column {at + 1} has no heading, but isn't empty on line {reader.line}",
        }
      }
    }
  }

  if headings.has(notes_heading) { notes } else { none }
}

fn check_headings(headings: [Text]) {
  known = csv.column_names<Row>() + [notes_heading]
  for at, heading in headings {
    if heading.is_empty() { continue }
    column = "column {at + 1} is headed \"{heading}\""
    if not known.has(heading) {
      fail Mistake { message: "{column}, which isn't one of: {known.join(", ")}" }
    }

    if headings[..at].has(heading) { fail Mistake { message: "{column}, as an earlier one is" } }
  }
}

pub fn Sheet.to_csv(self) -> Text {
  var writer = csv.Writer.for_programs(',', :lf), headings = csv.column_names<Row>()
  if @notes is not none { headings.push(notes_heading) }
  writer.write_row(headings)

  first = first_notes(@notes else [])
  for serving in @menu {
    var cells: List<Text> = ["{serving.day}", serving.meal, serving.course, serving.dish]
    if @notes is not none { cells.push(first.get(serving) else "") }
    writer.write_row(cells)
  }

  writer.take_text()
}

// A serving is printed with the first of its notes that isn't empty.
spec fn note_of(notes: [Note], serving: Serving) -> Text? {
  last = notes.last() else return none
  if note_of(notes[..notes.size - 1], serving) is some(earlier) { return earlier }
  if last.serving == serving and last.text.size > 0 { last.text } else { none }
}

fn first_notes(notes: [Note]) -> Map<Serving, Text> {
  claim every serving: Serving { result.get(serving) == note_of(notes, serving) }

  // A note never moves to another serving.
  claim every serving, text in result {
    any note in notes { note.serving == serving and note.text == text }
  }

  var first = Map<Serving, Text>()
  for at, note in notes {
    invariant every serving: Serving { first.get(serving) == note_of(notes[..at], serving) }

    if not note.text.is_empty() and not first.has(note.serving) { first[note.serving] = note.text }
  }

  first
}

// The notes that this sheet's file won't have, in their order.
pub fn Sheet.dropped_notes(self) -> List<Note> {
  // Each note either stays with its serving or is listed, and never both.
  claim every note in (@notes else []) {
    stays = @menu.has(note.serving) and note_of(@notes else [], note.serving) == note.text
    note.text.is_empty() or stays != result.has(note)
  }

  notes = @notes else return []
  (served, first) = (Set.of(@menu), first_notes(notes))
  notes.filter(note => {
    not note.text.is_empty()
      and not (served.has(note.serving) and first.get(note.serving) == note.text)
  })
}

// Each note moves with its serving.
pub fn notes_after_swap(notes: [Note], a: Day, b: Day) -> List<Note> {
  claim every serving: Serving {
    note_of(result, exchanged(serving, a, b)) == note_of(notes, serving)
  }

  notes.map(note => Note { serving: after_swap(note.serving, a, b), text: note.text })
}
