// What becomes of a menu's notes when it's revised or swapped.
import csv
import server/scenarios { CommandResult }
import ../main { clash_of, refusal, run_on_menu, with_tool }
import ./revise { revised_for_tuna }
import ./samples { chili_or_pie, fish_menu, fish_plan, pinned_to_day_1, tuna_pinned }

fn noted_rows(rows: [Text]) -> Text { "day,meal,course,dish,notes\n" + rows.join("\n") }

// A lunch a day, each of which is written as its dish, a comma and its note.
fn noted_lunches(lunches: [Text]) -> CommandResult {
  rows = List.filled_by(lunches.size, day => "{day + 1},lunch,main,{lunches[day]}\n")
  CommandResult { stdout: "day,meal,course,dish,notes\n" + rows.join("") }
}

test "a serving that stays keeps its note, in a file that check passes" with scenarios {
  noted = """
    notes,day,meal,course,dish
    a,1,lunch,main,Cod
    b,2,lunch,main,Chili
    c,3,lunch,main,Pie
    d,4,lunch,main,Chili
    """

  stderr = revised_for_tuna().stderr
    + "Note dropped from day 1 lunch main: a\nNote dropped from day 4 lunch main: d\n"
  with_tool(() => {
    expect run_on_menu("revise", tuna_pinned(), noted)
      == CommandResult { ..revised_for_tuna(), stderr }
    revised = run_on_menu("revise", tuna_pinned(), noted, "--csv")
    expect revised == CommandResult {
      stderr,
      stdout: """
        day,meal,course,dish,notes
        1,lunch,main,Pie,
        2,lunch,main,Chili,b
        3,lunch,main,Pie,c
        4,lunch,main,Tuna,

        """,
    }

    expect run_on_menu("check", tuna_pinned(), revised.stdout).exit_code == 0
    expect run_on_menu("revise", fish_plan, fish_menu, "--csv").stdout == fish_menu
  })
}

test "revise lists the notes of a gap and of a day that's gone, in the order of their rows"
    with scenarios {
  menu = noted_rows([
    "3,lunch,main,Pie,last day",
    "1,lunch,main,,nut-allergic visitor",
    "2,lunch,main,Pie,x",
  ])

  stderr = """
    New servings: 1. No menu has fewer.
    - day 1 lunch main: nothing -> Chili
    - day 3 lunch main: Pie -> nothing
    Note dropped from day 3 lunch main: last day
    Note dropped from day 1 lunch main: nut-allergic visitor

    """

  with_tool(() => {
    expect run_on_menu("revise", pinned_to_day_1("Chili"), menu, "--csv")
      == CommandResult { ..noted_lunches(["Chili,", "Pie,x"]), stderr }
    expect run_on_menu("revise", pinned_to_day_1("Chili"), menu).stderr == stderr
  })
}

test "a serving that's listed twice keeps its first note that isn't empty" with scenarios {
  (first, kept, dropped) = each(
    ("", "no cheese", ""),
    ("no cheese", "no cheese", ""),
    ("mild", "mild", "Note dropped from day 1 lunch main: no cheese\n"),
  )

  menu =
    noted_rows(["1,lunch,main,Chili,{first}", "1,lunch,main,Chili,no cheese", "2,lunch,main,Pie,x"])
  with_tool(() => {
    expect run_on_menu("revise", chili_or_pie, menu, "--csv") == CommandResult {
      ..noted_lunches(["Chili,{kept}", "Pie,x"]),
      stderr: "New servings: 0. No menu has fewer.\n- day 1 lunch main: Chili -> nothing\n{dropped}",
    }
  })
}

test "a replaced dish's note is listed as dropped, but only if a menu is given" with scenarios {
  menu = noted_rows(["1,lunch,main,Chili,no cheese", "2,lunch,main,Pie,"])
  with_tool(() => {
    expect run_on_menu("revise", pinned_to_day_1("Pie"), menu, "--csv") == CommandResult {
      ..noted_lunches(["Pie,", "Pie,"]),
      stderr: """
        New servings: 1. No menu has fewer.
        - day 1 lunch main: Chili -> Pie
        Note dropped from day 1 lunch main: no cheese

        """,
    }

    expect run_on_menu("revise", pinned_to_day_1("Pie"), menu, "--csv --keep 1")
      == clash_of(["Pie is pinned to day 1", "Day 1 is kept"])
  })
}

type DrawnDish = chili | pie | unknown | gap
type DrawnNote = empty | mild | late | space | two_lines
type DrawnDay = Int where 1 <= it <= 3
data DrawnRow { day: DrawnDay, dish: DrawnDish, note: DrawnNote }
type DrawnRows = List<DrawnRow> where it.size <= 8

table name_of_drawn(dish: DrawnDish) -> Str {
  :chili   => "Chili"
  :pie     => "Pie"
  :unknown => "Eel"
  :gap     => ""
}

table text_of_drawn(note: DrawnNote) -> Str {
  :empty     => ""
  :mild      => "mild"
  :late      => "late, maybe "
  :space     => " "
  :two_lines => "no\nnuts"
}

test "each note in any menu stays with its own serving, or is listed as dropped" (
  drawn: DrawnRows,
  is_pinned: Bool,
) with scenarios {
  set_time_limit(120s)
  plan = if is_pinned { pinned_to_day_1("Pie") } else { chili_or_pie }
  rows: List<List<Text>> = drawn.map(row => {
    ["{row.day}", "lunch", "main", name_of_drawn(row.dish), text_of_drawn(row.note)]
  })

  menu = noted_rows(rows.map(row => "\"{row.join("\",\"")}\""))
  with_tool(() => {
    revised = run_on_menu("revise", plan, menu, "--csv")
    given = csv.rows(revised.stdout, ',')[1..]
    expect revised.exit_code == 0 and given.size == 2
    for served in given {
      first = rows.first_where(row => row[..4] == served[..4] and row[4] != "")
      expect served[4] == (first.map(row => row[4]) else "")
    }

    lost = rows.filter(row => row[4] != "" and not given.has(row))
    expect revised.stderr.lines()[1..]
        .filter(line => not line.starts_with("- "))
        .map(line => copy line)
      == lost.map(row => "Note dropped from day {row[0]} lunch main: {row[4].replace("\n", "�")}")
    expect run_on_menu("revise", plan, menu).stderr == revised.stderr
  })
}

test "a note moves with its serving, and comes back with it" with scenarios {
  noted = """
    notes,day,meal,course,dish
    a,1,lunch,main,Cod
    b,2,lunch,main,Chili
    c,3,lunch,main,Pie
    d,4,lunch,main,Chili
    """

  with_tool(() => {
    swapped = run_on_menu("swap", fish_plan, noted, "1 3 --csv")
    expect swapped == noted_lunches(["Pie,c", "Chili,b", "Cod,a", "Chili,d"])
    expect run_on_menu("swap", fish_plan, swapped.stdout, "1 3 --csv")
      == noted_lunches(["Cod,a", "Chili,b", "Pie,c", "Chili,d"])
    expect run_on_menu("swap", fish_plan, noted, "2 4 --csv")
      == noted_lunches(["Cod,a", "Chili,d", "Pie,c", "Chili,b"])
    expect run_on_menu("swap", fish_plan, noted, "1 3")
      == run_on_menu("swap", fish_plan, fish_menu, "1 3")
  })
}

// A spreadsheet adds a byte-order mark, and ends its lines with CR LF.
fn saved_by_spreadsheet(last_row: Text) -> Text {
  rows = noted_rows(["1,lunch,main,Chili,mild", "2,lunch,main,Pie,", last_row])
  "\u{feff}" + (rows + "\n").replace("\n", "\r\n")
}

test "a spreadsheet's file is read with its notes, and printed plainly" with scenarios {
  menu = saved_by_spreadsheet(",,,,")
  with_tool(() => {
    expect run_on_menu("check", chili_or_pie, menu).exit_code == 0
    expect run_on_menu("revise", chili_or_pie, menu, "--csv") == CommandResult {
      ..noted_lunches(["Chili,mild", "Pie,"]),
      stderr: "New servings: 0. No menu has fewer.\n",
    }

    expect run_on_menu("swap", chili_or_pie, menu, "1 2 --csv")
      == noted_lunches(["Pie,", "Chili,mild"])
  })
}

test "a row with only a note is refused, by its line" with scenarios {
  (command, arguments) = each(("check", ""), ("revise", ""), ("swap", "1 2"))
  menu = saved_by_spreadsheet(",,,,order napkins")
  with_tool(() => {
    expect run_on_menu(command, chili_or_pie, menu, arguments)
      == refusal("menu.csv: day: is empty, but must be a whole number, on line 4")
  })
}

test "a dropped note is listed for each row that has it, unless time ran out" with scenarios {
  menu = noted_rows(["1,lunch,main,Chili,mild", "1,lunch,main,Chili,mild", "2,lunch,main,Pie,"])
  with_tool(() => {
    expect run_on_menu("revise", pinned_to_day_1("Pie"), menu) == CommandResult {
      stdout: "Day 1  lunch  Pie\nDay 2  lunch  Pie\n",
      stderr: """
        New servings: 1. No menu has fewer.
        - day 1 lunch main: Chili, Chili -> Pie
        Note dropped from day 1 lunch main: mild
        Note dropped from day 1 lunch main: mild

        """,
    }

    expect run_on_menu("revise", pinned_to_day_1("Pie"), menu, "--time-limit 0s") == CommandResult {
      exit_code: 3,
      stderr: "Time ran out after 0s. A menu may still exist, so try a longer --time-limit.\n",
    }
  })
}
