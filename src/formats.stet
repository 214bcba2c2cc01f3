// The files that the command reads, and the text that it prints.
import csv
import printf
import unicode
import ./menus/meaning { exchanged }
import ./menus/menus {
  AllergenReport, Change, Clash, Day, Mistake, Revision, Serving, Verdict, Violation, after_swap,
}

data Row { day: Day, meal: Text, course: Text, dish: Text }
data NotedRow { day: Day, meal: Text, course: Text, dish: Text, notes: Text }

Row is csv.Csv
NotedRow is csv.Csv

// What one row has in its column of notes.
pub data Note { serving: Serving, text: Text }

// The one note that each serving is printed with.
pub type Notes = Map<Serving, Text>

// A menu's file. Its notes are in the order of its rows, and are none if it has no column for them.
pub data Sheet { menu: List<Serving>, notes: List<Note>? }

pub fn read_sheet(text: Str) -> Sheet {
  menu = read_menu(text)
  notes = read_notes(text) catch e { fail Mistake { message: "{e}" } }
  Sheet { menu, notes }
}

pub fn read_menu(text: Str) -> List<Serving> {
  rows = {
    check_columns(text)
    csv.decode<Row>(text, ',')
  } catch e {
    fail Mistake { message: "{e}" }
  }

  rows.map(row => Serving { day: row.day, meal: row.meal, course: row.course, dish: row.dish })
}

fn read_notes(text: Str) -> List<Note>? {
  var reader = csv.reader(text, ',')
  if not (reader.next() and reader.row.has("notes")) { return none }
  csv.decode<NotedRow>(text, ',').map(row => Note {
    serving: Serving { day: row.day, meal: row.meal, course: row.course, dish: row.dish },
    text: row.notes,
  })
}

// Each serving has the first of its notes that isn't empty.
pub fn first_notes(notes: [Note]) -> Notes {
  // A note never moves to another serving.
  claim every serving, text in result {
    any note in notes { note.serving == serving and note.text == text }
  }

  var first = Map<Serving, Text>()
  for note in notes {
    if not note.text.is_empty() and not first.has(note.serving) { first[note.serving] = note.text }
  }

  first
}

// The notes that this menu's file won't have, in their order.
pub fn dropped_notes(notes: [Note], menu: [Serving]) -> List<Note> {
  // Each note either stays with its serving or is listed, and never both.
  claim every note in notes {
    stays = menu.has(note.serving) and first_notes(notes).get(note.serving) == note.text
    note.text.is_empty() or stays != result.has(note)
  }

  (served, first) = (Set.of(menu), first_notes(notes))
  notes.filter(note => {
    not note.text.is_empty()
      and not (served.has(note.serving) and first.get(note.serving) == note.text)
  })
}

// Each note moves with its serving.
pub fn notes_after_swap(notes: Notes, a: Day, b: Day) -> Notes {
  claim every serving: Serving { result.get(exchanged(serving, a, b)) == notes.get(serving) }

  var moved = Map<Serving, Text>()
  for serving, note in notes { moved[after_swap(serving, a, b)] = note }
  moved
}

// Decoding skips any column that Row lacks, so a dish that's written there would go unchecked.
fn check_columns(text: Str) {
  var reader = csv.reader(text, ',')
  if not reader.next() { return }
  headings = reader.row
  check_headings(headings)

  while reader.next() {
    for at, cell in reader.row {
      has_heading = at < headings.size and not headings[at].is_empty()
      if not has_heading and not cell.is_empty() {
        fail Mistake {
          message: "column {at + 1} has no heading, but isn't empty on line {reader.line}",
        }
      }
    }
  }
}

fn check_headings(headings: [Text]) {
  known = csv.column_names<Row>() + ["notes"]
  for at, heading in headings {
    if heading.is_empty() { continue }
    column = "column {at + 1} is headed \"{heading}\""
    if not known.has(heading) {
      fail Mistake { message: "{column}, which isn't one of: {known.join(", ")}" }
    }

    if headings[..at].has(heading) { fail Mistake { message: "{column}, as an earlier one is" } }
  }
}

// Reads a list such as 1-5,8. A range is checked against the cycle before its days are listed.
pub fn read_days(list: Str, last_day: Int) -> List<Day> {
  var days = Set<Day>()
  for item in list.split(',') {
    (start, end) = item.cut('-')
    (first, last) = (read_end(start, list, last_day), read_end(end else start, list, last_day))
    if first > last { fail Mistake { message: "the range {item} runs backward" } }
    for day in first..=last { days.add(day) }
  }

  days.keys()
}

fn read_end(digits: Str, list: Str, last_day: Int) -> Day {
  if not is_digits(digits) {
    fail Mistake { message: "\"{list}\" isn't a list of days and ranges, such as 1-5,8" }
  }

  read_day(digits, last_day)
}

pub fn read_day(digits: Str, last_day: Int) -> Day {
  if not is_digits(digits) {
    fail Mistake {
      message: "\"{digits}\" isn't a day, which is a whole number from 1 to {last_day}",
    }
  }

  if digits.to_int() is some(day) and 1 <= day <= last_day { return day }
  fail Mistake { message: "day {digits} is outside the cycle, which has days 1 to {last_day}" }
}

fn is_digits(word: Str) -> Bool {
  not word.is_empty() and word.bytes.all(byte => byte.is_digit())
}

pub fn menu_csv(menu: [Serving], notes: Notes? = none) -> Text {
  var writer = csv.Writer.for_programs(',', :lf)
  writer.write_row(
    if notes is none { csv.column_names<Row>() } else { csv.column_names<NotedRow>() }
  )
  for serving in menu {
    var cells: List<Text> = ["{serving.day}", serving.meal, serving.course, serving.dish]
    if notes is some(written) { cells.push(written.get(serving) else "") }
    writer.write_row(cells)
  }

  writer.take_text()
}

// One line for each meal.
pub fn menu_table(menu: [Serving]) -> Text {
  var lines = Map<(Int, Text), List<Text>>()
  for serving in menu {
    lines.get_or_insert((serving.day, serving.meal), ["Day {serving.day}", serving.meal])
      .push(serving.dish)
  }

  unicode.format_table(lines.values(), [])
}

pub fn clash_text(clash: Clash) -> Text {
  var text =
    listing("No menu is possible. With these dishes, these rules can't all be kept:", clash.rules)
  if clash.is_minimal { return text }

  text += "Time ran out while narrowing the list, so some of them may play no part.\n"
  if clash.needed.is_empty() { return text }
  text + listing(
    "Leave out any one of these, and the other rules above can all be kept:",
    clash.needed,
  )
}

pub fn revision_text(revision: Revision) -> Text {
  standing = if revision.is_fewest {
    "No menu has fewer."
  } else {
    "Time ran out, so a menu with fewer may exist."
  }

  listing("New servings: {revision.new_servings}. {standing}", revision.changes.map(change_text))
}

fn change_text(change: Change) -> Text {
  "{change.place()}: {dish_list(change.going)} -> {dish_list(change.coming)}"
}

fn dish_list(dishes: [Text]) -> Text {
  if dishes.is_empty() { "nothing" } else { dishes.join(", ") }
}

pub fn dropped_notes_text(dropped: [Note]) -> Text {
  dropped
    .map(note => {
      printf.replace_control_chars("Note dropped from {note.serving.place()}: {note.text}") + "\n"
    })
    .join("")
}

pub fn verdict_text(verdict: Verdict) -> Text {
  match verdict {
    :valid => "The menu keeps every rule.\n"
    :misfilled(faults) =>
      listing("The menu doesn't fill the meals properly, so its rules weren't checked:", faults)
    :broken(violations) => listing("The menu breaks these rules:", violations.map(violation_text))
  }
}

pub fn misfilled_swap_text(faults: [Text]) -> Text {
  listing("The days weren't swapped, since the menu wouldn't fill the meals properly:", faults)
}

pub fn broken_swap_text(violations: [Violation]) -> Text {
  listing(
    "The days weren't swapped, since the menu would break these rules:",
    violations.map(violation_text),
  )
}

fn violation_text(violation: Violation) -> Text { "{violation.rule}: {violation.detail}" }

fn listing(heading: Str, items: [Text]) -> Text {
  "{heading}\n" + items.map(item => "- {printf.replace_control_chars(item)}\n").join("")
}

pub fn allergen_table(reports: [AllergenReport]) -> Text {
  var rows: List<List<Text>> = [["Dish", "Allergens"]]
  for report in reports { rows.push([report.dish, allergen_cell(report)]) }
  unicode.format_table(rows, [])
}

fn allergen_cell(report: AllergenReport) -> Text {
  claim if result == "none" { report.unlabeled.is_empty() }
  claim if report.unlabeled.is_empty() and not report.contains.is_empty() {
    result == report.contains.join(", ")
  }

  known = report.contains.join(", ")
  if report.unlabeled.is_empty() {
    return if report.contains.is_empty() { "none" } else { known }
  }

  warning = "UNKNOWN: no information for {report.unlabeled.join(", ")}"
  if report.contains.is_empty() { warning } else { "{known}, and {warning}" }
}
