// The menus command, which drives the library in menus/ from files.
import cli
import io
import system
import ./formats
import ./menus/meaning { is_valid_menu, with_days_exchanged }
import ./menus/menus { Day, Plan, Serving }
import ./sheets { Sheet }

// Builds, checks and revises repeating cafeteria menus. PLAN is a JSON file, and MENU is a CSV
// file.
data Options { command: Command }

type Command =
  | solve(plan: cli.File, Solve)  // build a menu
  | check(plan: cli.File, menu: cli.File)  // check a menu of your own against the plan's rules
  | revise(plan: cli.File, menu: cli.File, Keep, Solve)  // mend a menu with the fewest new servings
  | swap(plan: cli.File, menu: cli.File, day_a: Text, day_b: Text, Swap)  // exchange two days
  | allergens(plan: cli.File)  // list what each dish carries

data Solve {
  csv: Bool,                   // print the menu in the form that check reads
  time_limit: Duration = 30s,  // give up after this long
  seed: u64 = 1,               // another number gives another menu
}

data Keep {
  keep: List<Text>,  // leave these days as they are, as in 1-5,8
}

data Swap {
  csv: Bool,  // print the menu in the form that check reads
}

Options is cli.Cli { command as "COMMAND" }
Solve is cli.Cli
Keep is cli.Cli { keep as "--keep DAYS" }
Swap is cli.Cli

table Exit    | code: u8 {
  success     | 0
  refuted     | 1
  bad_input   | 2
  out_of_time | 3
  lost_output | 4
}

// A remark goes to standard error, so that it can't end up in a menu's file.
data Answer { text: Text = "", remark: Text? = none, exit: Exit = :success }
data BadInput { message: Text }

fn read_plan(file: cli.File) -> Plan {
  text = io.read(file.path()) catch e { fail BadInput { message: e.unquoted() } }
  Plan.from_json(text) catch e { fail BadInput { message: "{file.text()}: {e.message}" } }
}

fn read_sheet(file: cli.File) -> Sheet {
  text = io.read_text(file.path()) catch e { fail BadInput { message: e.unquoted() } }
  sheets.read_sheet(text) catch e { fail BadInput { message: "{file.text()}: {e.message}" } }
}

fn read_kept(plan: Plan, lists: [Text]) -> List<Day> {
  lists.flat_map(list => formats.read_days(list, plan.days())) catch e {
    fail BadInput { message: "--keep: {e.message}" }
  }
}

fn read_day(plan: Plan, digits: Str) -> Day {
  formats.read_day(digits, plan.days()) catch e { fail BadInput { message: e.message } }
}

fn solve(plan: Plan, options: Solve) -> Answer {
  claim every menu: [Serving] {
    if result.exit is :refuted { not is_valid_menu(plan.description, menu) }
  }

  match plan.solve(options.time_limit, options.seed) {
    :solved(menu) => Answer { text: menu_text(Sheet { menu }, options.csv) }
    :impossible(clash) => Answer { remark: formats.clash_text(clash), exit: :refuted }
    :out_of_time => out_of_time(options)
  }
}

fn revise(plan: Plan, in_use: Sheet, kept: [Day], options: Solve) -> Answer {
  outcome = plan.revise(in_use.menu, kept, options.time_limit, options.seed) catch e {
    fail BadInput { message: e.message }
  }

  match outcome {
    :revised(revision) => {
      revised = Sheet { menu: revision.menu, notes: in_use.notes }
      Answer {
        text: menu_text(revised, options.csv),
        remark: formats.revision_text(revision)
          + formats.dropped_notes_text(revised.dropped_notes()),
      }
    }
    :impossible(clash) => Answer { remark: formats.clash_text(clash), exit: :refuted }
    :out_of_time => out_of_time(options)
  }
}

fn swap_days(plan: Plan, sheet: Sheet, a: Day, b: Day, options: Swap) -> Answer {
  claim if succeeds {
    if is_valid_menu(plan.description, with_days_exchanged(sheet.menu, a, b)) {
      result.exit is :success and result.remark is none
    } else {
      result.exit is :refuted and result.text.is_empty()
    }
  }

  outcome = plan.swap(sheet.menu, a, b) catch e { fail BadInput { message: e.message } }
  match outcome {
    :swapped(menu) => {
      notes = sheet.notes.map(each => sheets.notes_after_swap(each, a, b))
      Answer { text: menu_text(Sheet { menu, notes }, options.csv) }
    }
    :misfilled(faults) => Answer { remark: formats.misfilled_swap_text(faults), exit: :refuted }
    :broken(violations) => Answer { remark: formats.broken_swap_text(violations), exit: :refuted }
  }
}

fn menu_text(sheet: Sheet, is_csv: Bool) -> Text {
  if is_csv { sheet.to_csv() } else { formats.menu_table(sheet.menu) }
}

fn out_of_time(options: Solve) -> Answer {
  Answer {
    remark: "Time ran out after {options.time_limit}. A menu may still exist, so try a longer --time-limit.",
    exit: :out_of_time,
  }
}

fn check(plan: Plan, menu: [Serving]) -> Answer {
  claim result.exit
    == if is_valid_menu(plan.description, menu) { Exit.success } else { Exit.refuted }

  verdict = plan.check(menu)
  Answer {
    text: formats.verdict_text(verdict),
    exit: if verdict == :valid { :success } else { :refuted },
  }
}

fn run(command: Command) -> Answer {
  match command {
    :solve(plan, options) => solve(read_plan(plan), options)
    :check(plan, menu) => check(read_plan(plan), read_sheet(menu).menu)
    :revise(file, menu, days, options) => {
      plan = read_plan(file)
      revise(plan, read_sheet(menu), read_kept(plan, days.keep), options)
    }
    :swap(file, menu, a, b, options) => {
      plan = read_plan(file)
      sheet = read_sheet(menu)
      swap_days(plan, sheet, read_day(plan, a), read_day(plan, b), options)
    }
    :allergens(plan) => Answer { text: formats.allergen_table(read_plan(plan).allergen_reports()) }
  }
}

fn report(exit: Exit, message: Str) -> u8 {
  io.report(exit.code, "menus: {system.unquoted_line(message)}")
}

fn main() -> u8 {
  options = cli.read<Options>("menus") catch e { return cli.report(e) }
  answer = run(options.command) catch e { return report(:bad_input, e.message) }
  if answer.remark is some(remark) { io.print_error(remark.trim_suffix("\n")) }
  io.write_stdout(answer.text) catch e { return report(:lost_output, "the output was lost: {e}") }
  answer.exit.code
}
