// The days that the command reads from its arguments, and the text that it prints.
import printf
import unicode
import ./menus/menus {
  AllergenReport, Change, Clash, Day, Mistake, Revision, Serving, Verdict, Violation,
}
import ./sheets { Note }

// Reads a list such as 1-5,8. A range is checked against the cycle before its days are listed.
pub fn read_days(list: Str, last_day: Int) -> List<Day> {
  var days = Set<Day>()
  for item in list.split(',') {
    (start, end) = item.cut('-')
    (first, last) = (read_end(start, list, last_day), read_end(end else start, list, last_day))
    if first > last { fail Mistake { message: "the range {item} runs backward" } }
    for day in first..=last { days.add(day) }
  }

  days.keys()
}

fn read_end(digits: Str, list: Str, last_day: Int) -> Day {
  if not is_digits(digits) {
    fail Mistake { message: "\"{list}\" isn't a list of days and ranges, such as 1-5,8" }
  }

  read_day(digits, last_day)
}

pub fn read_day(digits: Str, last_day: Int) -> Day {
  if not is_digits(digits) {
    fail Mistake {
      message: "\"{digits}\" isn't a day, which is a whole number from 1 to {last_day}",
    }
  }

  if digits.to_int() is some(day) and 1 <= day <= last_day { return day }
  fail Mistake { message: "day {digits} is outside the cycle, which has days 1 to {last_day}" }
}

fn is_digits(word: Str) -> Bool {
  not word.is_empty() and word.bytes.all(byte => byte.is_digit())
}

// One line for each meal.
pub fn menu_table(menu: [Serving]) -> Text {
  var lines = Map<(Int, Text), List<Text>>()
  for serving in menu {
    lines.get_or_insert((serving.day, serving.meal), ["Day {serving.day}", serving.meal])
      .push(serving.dish)
  }

  unicode.format_table(lines.values(), [])
}

pub fn clash_text(clash: Clash) -> Text {
  var text =
    listing("No menu is possible. With these dishes, these rules can't all be kept:", clash.rules)
  if clash.is_minimal { return text }

  text += "Time ran out while narrowing the list, so some of them may play no part.\n"
  if clash.needed.is_empty() { return text }
  text + listing(
    "Leave out any one of these, and the other rules above can all be kept:",
    clash.needed,
  )
}

pub fn revision_text(revision: Revision) -> Text {
  standing = if revision.is_fewest {
    "No menu has fewer."
  } else {
    "Time ran out, so a menu with fewer may exist."
  }

  listing("New servings: {revision.new_servings}. {standing}", revision.changes.map(change_text))
}

fn change_text(change: Change) -> Text {
  "{change.place()}: {dish_list(change.going)} -> {dish_list(change.coming)}"
}

fn dish_list(dishes: [Text]) -> Text {
  if dishes.is_empty() { "nothing" } else { dishes.join(", ") }
}

pub fn dropped_notes_text(dropped: [Note]) -> Text {
  dropped
    .map(note => {
      printf.replace_control_chars("Note dropped from {note.serving.place()}: {note.text}") + "\n"
    })
    .join("")
}

pub fn verdict_text(verdict: Verdict) -> Text {
  match verdict {
    :valid => "The menu keeps every rule.\n"
    :misfilled(faults) =>
      listing("The menu doesn't fill the meals properly, so its rules weren't checked:", faults)
    :broken(violations) => listing("The menu breaks these rules:", violations.map(violation_text))
  }
}

pub fn misfilled_swap_text(faults: [Text]) -> Text {
  listing("The days weren't swapped, since the menu wouldn't fill the meals properly:", faults)
}

pub fn broken_swap_text(violations: [Violation]) -> Text {
  listing(
    "The days weren't swapped, since the menu would break these rules:",
    violations.map(violation_text),
  )
}

fn violation_text(violation: Violation) -> Text { "{violation.rule}: {violation.detail}" }

fn listing(heading: Str, items: [Text]) -> Text {
  "{heading}\n" + items.map(item => "- {printf.replace_control_chars(item)}\n").join("")
}

pub fn allergen_table(reports: [AllergenReport]) -> Text {
  var rows: List<List<Text>> = [["Dish", "Allergens"]]
  for report in reports { rows.push([report.dish, allergen_cell(report)]) }
  unicode.format_table(rows, [])
}

fn allergen_cell(report: AllergenReport) -> Text {
  claim if result == "none" { report.unlabeled.is_empty() }
  claim if report.unlabeled.is_empty() and not report.contains.is_empty() {
    result == report.contains.join(", ")
  }

  known = report.contains.join(", ")
  if report.unlabeled.is_empty() {
    return if report.contains.is_empty() { "none" } else { known }
  }

  warning = "UNKNOWN: no information for {report.unlabeled.join(", ")}"
  if report.contains.is_empty() { warning } else { "{known}, and {warning}" }
}
