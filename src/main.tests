// These tests run the real main on a simulated machine.
import server/scenarios { CommandResult, run_command, start_command, write_file }
import ./tests/samples { header, sausage_plan, soup_plan }

pub fn with_tool(scene: fn()) {
  scenarios.run(main, autostart: false, files: [("plan.json", soup_plan)], scene)
}

pub fn run_on_menu(command: Str, plan: Str, menu: Str, arguments: Str = "") -> CommandResult {
  write_file("menu.csv", menu)
  run_on(plan, "{command} plan.json menu.csv {arguments}".trim())
}

pub const every_command: List<Text> = [
  "solve plan.json",
  "check plan.json menu.csv",
  "revise plan.json menu.csv",
  "swap plan.json menu.csv 1 2",
  "allergens plan.json",
]

const first_days = header + "1,lunch,main,\"Cod, fried\"\n2,lunch,main,Soup\n"

test "check passes a good menu, and says what's wrong with a bad one" with scenarios {
  with_tool(() => {
    expect run_on_menu("check", soup_plan, first_days + "3,lunch,main,Beans")
      == CommandResult { stdout: "The menu keeps every rule.\n" }
    expect run_on_menu("check", soup_plan, first_days + "3,lunch,main,\"Cod, fried\"")
      == CommandResult {
        exit_code: 1,
        stdout: """
          The menu breaks these rules:
          - Fish apart: Cod, fried on day 3 and Cod, fried on day 1 of the next cycle are 1 day apart

          """,
      }

    expect run_on_menu("check", soup_plan, first_days) == CommandResult {
      exit_code: 1,
      stdout: """
        The menu doesn't fill the meals properly, so its rules weren't checked:
        - day 3 lunch main: a dish is missing

        """,
    }
  })
}

test "solve prints a table, or a file that check reads" with scenarios {
  with_tool(() => {
    solved = run_command("solve plan.json")
    expect solved.exit_code == 0 and solved.stdout.lines().size == 3
    expect solved.stdout.starts_with("Day 1  lunch  Cod, fried\nDay 2  lunch  ")
    menu = run_command("solve plan.json --csv --seed 7").stdout
    expect run_on_menu("check", soup_plan, menu).exit_code == 0
  })
}

test "a seed always gives the same menu, and other seeds give others" with scenarios {
  with_tool(() => {
    printed = List.filled_by(8, seed => run_command("solve plan.json --seed {seed}").stdout)
    expect run_command("solve plan.json --seed 3").stdout == printed[3]
    expect Set.of(printed).size > 1
  })
}

test "impossible and out of time are different answers" with scenarios {
  with_tool(() => {
    write_file("clash.json", soup_plan.replace(`"days_apart": 2`, `"days_apart": 4`))
    expect run_command("solve clash.json") == CommandResult {
      exit_code: 1,
      stderr: """
        No menu is possible. With these dishes, these rules can't all be kept:
        - Fish apart
        - Cod, fried is pinned to day 1

        """,
    }

    expect run_command("solve clash.json --time-limit 0s") == CommandResult {
      exit_code: 3,
      stderr: "Time ran out after 0s. A menu may still exist, so try a longer --time-limit.\n",
    }
  })
}

test "input that can't be used ends with 2" with scenarios {
  with_tool(() => {
    expect run_command("allergens x")
      == CommandResult { exit_code: 2, stderr: "menus: x: no such file or folder\n" }
    write_file("typo.json", soup_plan.replace(`["milk"]}`, `["mlik"]}`))
    expect run_command("allergens typo.json") == CommandResult {
      exit_code: 2,
      stderr: `menus: typo.json: the ingredient "cream" names the allergen "mlik", which isn't declared`
        + "\n",
    }

    expect run_on_menu("check", soup_plan, header + "0,lunch,main,Soup").exit_code == 2
    expect run_command("bake plan.json").exit_code == 2
  })
}

test "lost output ends with 4" with scenarios {
  with_tool(() => {
    process = start_command("allergens plan.json")
    process.close_output()
    expect process.wait_for_exit(1m) == 4
  })
}

pub fn run_on(plan: Str, command: Str = "solve plan.json") -> CommandResult {
  write_file("plan.json", plan)
  run_command(command)
}

pub fn refusal(message: Str) -> CommandResult {
  CommandResult { exit_code: 2, stderr: "menus: {message}\n" }
}

test "check refuses a column that it wouldn't read, but not notes or empty ones" with scenarios {
  rows = "1,lunch,main,Ham,Chili\n2,lunch,main,Chili,\n"
  passed = CommandResult { stdout: "The menu keeps every rule.\n" }
  (file, expected) = each(
    (
      "day,meal,course,dish,dish 2\n{rows}",
      refusal(
        `menu.csv: column 5 is headed "dish 2", which isn't one of: day, meal, course, dish, notes`
      ),
    ),
    (
      "day,meal,course,dish,\n{rows}",
      refusal("menu.csv: column 5 has no heading, but isn't empty on line 2"),
    ),
    ("day,meal,course,dish,notes\n{rows}", passed),
    ("day,meal,course,dish,,\n1,lunch,main,Ham,,\n2,lunch,main,Chili,,\n", passed),
  )

  with_tool(() => { expect run_on_menu("check", sausage_plan, file) == expected })
}
