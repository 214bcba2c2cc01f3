// These tests run the real main on a simulated machine.
import server/scenarios { CommandResult, run_command, start_command, write_file }
import ./tests/samples { fish_menu, fish_plan, header, sausage_plan, soup_plan }

pub fn with_tool(scene: fn()) {
  scenarios.run(main, autostart: false, files: [("plan.json", soup_plan)], scene)
}

pub fn run_on_menu(command: Str, plan: Str, menu: Str, arguments: Str = "") -> CommandResult {
  write_file("menu.csv", menu)
  run_on(plan, "{command} plan.json menu.csv {arguments}".trim())
}

pub const every_command: List<Text> = [
  "solve plan.json",
  "check plan.json menu.csv",
  "revise plan.json menu.csv",
  "swap plan.json menu.csv 1 2",
  "allergens plan.json",
]

const first_days = header + "1,lunch,main,\"Cod, fried\"\n2,lunch,main,Soup\n"

test "check passes a good menu, and says what's wrong with a bad one" with scenarios {
  with_tool(() => {
    expect run_on_menu("check", soup_plan, first_days + "3,lunch,main,Beans")
      == CommandResult { stdout: "The menu keeps every rule.\n" }
    expect run_on_menu("check", soup_plan, first_days + "3,lunch,main,\"Cod, fried\"")
      == CommandResult {
        exit_code: 1,
        stdout: """
          The menu breaks these rules:
          - Fish apart: Cod, fried on day 3 and Cod, fried on day 1 of the next cycle are 1 day apart

          """,
      }

    expect run_on_menu("check", soup_plan, first_days) == CommandResult {
      exit_code: 1,
      stdout: """
        The menu doesn't fill the meals properly, so its rules weren't checked:
        - day 3 lunch main: a dish is missing

        """,
    }
  })
}

test "solve prints a table, or a file that check reads" with scenarios {
  with_tool(() => {
    solved = run_command("solve plan.json")
    expect solved.exit_code == 0 and solved.stdout.lines().size == 3
    expect solved.stdout.starts_with("Day 1  lunch  Cod, fried\nDay 2  lunch  ")
    menu = run_command("solve plan.json --csv --seed 7").stdout
    expect run_on_menu("check", soup_plan, menu).exit_code == 0
  })
}

test "a seed always gives the same menu, and other seeds give others" with scenarios {
  with_tool(() => {
    printed = List.filled_by(8, seed => run_command("solve plan.json --seed {seed}").stdout)
    expect run_command("solve plan.json --seed 3").stdout == printed[3]
    expect Set.of(printed).size > 1
  })
}

test "impossible and out of time are different answers" with scenarios {
  with_tool(() => {
    write_file("clash.json", soup_plan.replace(`"days_apart": 2`, `"days_apart": 4`))
    expect run_command("solve clash.json") == CommandResult {
      exit_code: 1,
      stderr: """
        No menu is possible. With these dishes, these rules can't all be kept:
        - Fish apart
        - Cod, fried is pinned to day 1

        """,
    }

    expect run_command("solve clash.json --time-limit 0s") == CommandResult {
      exit_code: 3,
      stderr: "Time ran out after 0s. A menu may still exist, so try a longer --time-limit.\n",
    }
  })
}

test "input that can't be used ends with 2" with scenarios {
  with_tool(() => {
    expect run_command("allergens x")
      == CommandResult { exit_code: 2, stderr: "menus: x: no such file or folder\n" }
    write_file("typo.json", soup_plan.replace(`["milk"]}`, `["mlik"]}`))
    expect run_command("allergens typo.json") == CommandResult {
      exit_code: 2,
      stderr: `menus: typo.json: the ingredient "cream" names the allergen "mlik", which isn't declared`
        + "\n",
    }

    expect run_on_menu("check", soup_plan, header + "0,lunch,main,Soup").exit_code == 2
    expect run_command("bake plan.json").exit_code == 2
  })
}

test "lost output ends with 4" with scenarios {
  with_tool(() => {
    process = start_command("allergens plan.json")
    process.close_output()
    expect process.wait_for_exit(1m) == 4
  })
}

pub fn run_on(plan: Str, command: Str = "solve plan.json") -> CommandResult {
  write_file("plan.json", plan)
  run_command(command)
}

pub fn refusal(message: Str) -> CommandResult {
  CommandResult { exit_code: 2, stderr: "menus: {message}\n" }
}

test "check refuses a column that it wouldn't read, but not notes or empty ones" with scenarios {
  rows = "1,lunch,main,Ham,Chili\n2,lunch,main,Chili,\n"
  passed = CommandResult { stdout: "The menu keeps every rule.\n" }
  (file, expected) = each(
    (
      "day,meal,course,dish,dish 2\n{rows}",
      refusal(
        `menu.csv: column 5 is headed "dish 2", which isn't one of: day, meal, course, dish, notes`
      ),
    ),
    (
      "day,meal,course,dish,\n{rows}",
      refusal("menu.csv: column 5 has no heading, but isn't empty on line 2"),
    ),
    ("day,meal,course,dish,notes\n{rows}", passed),
    ("day,meal,course,dish,,\n1,lunch,main,Ham,,\n2,lunch,main,Chili,,\n", passed),
  )

  with_tool(() => { expect run_on_menu("check", sausage_plan, file) == expected })
}

test "swap exchanges two days, whichever is named first" with scenarios {
  days = each("1 3", "3 1")
  with_tool(() => {
    expect run_on_menu("swap", fish_plan, fish_menu, days) == CommandResult {
      stdout: "Day 1  lunch  Pie\nDay 2  lunch  Chili\nDay 3  lunch  Cod\nDay 4  lunch  Chili\n",
    }

    expect run_on_menu("swap", fish_plan, fish_menu, "{days} --csv") == CommandResult {
      stdout: """
        day,meal,course,dish
        1,lunch,main,Pie
        2,lunch,main,Chili
        3,lunch,main,Cod
        4,lunch,main,Chili

        """,
    }
  })
}

test "swap refuses days that can't be swapped, and says why" with scenarios {
  outside = "is outside the cycle, which has days 1 to 4"
  no_day = "isn't a day, which is a whole number from 1 to 4"
  (days, message): (Text, Text) = each(
    ("1 5", "day 5 {outside}"),
    ("0 2", "day 0 {outside}"),
    ("1 99999999999999999999", "day 99999999999999999999 {outside}"),
    ("2 2", "the swap names day 2 twice"),
    ("2 02", "the swap names day 2 twice"),
    ("1 x", "\"x\" {no_day}"),
    ("1 2.5", "\"2.5\" {no_day}"),
    ("-1 2", "\"-1\" {no_day}"),
    ("1 +2", "\"+2\" {no_day}"),
    ("1-2 3", "\"1-2\" {no_day}"),
    ("1", "too few arguments for PLAN MENU DAY-A DAY-B: expected 4 (see --help)"),
  )

  with_tool(() => {
    expect run_on_menu("swap", fish_plan, fish_menu, days) == refusal(message)
  })
}

test "swap takes no option but --csv" with scenarios {
  (arguments, named) = each(
    ("1 3 --seed 2", "--seed"),
    ("1 3 --time-limit 1s", "--time-limit"),
    ("1 3 --keep 2", "--keep"),
  )

  with_tool(() => {
    refused = run_on_menu("swap", fish_plan, fish_menu, arguments)
    expect refused.exit_code == 2 and refused.stdout == "" and refused.stderr.contains(named)
  })
}

test "swap refuses a menu's file just as check does" with scenarios {
  with_cost = fish_menu.replace("\n", ",1\n").replace("dish,1", "dish,cost")
  menu = each(with_cost, "", fish_menu + "0,lunch,main,", fish_menu + "4,lunch")
  with_tool(() => {
    refused = run_on_menu("swap", fish_plan, menu, "1 3")
    expect refused.exit_code == 2 and refused == run_command("check plan.json menu.csv")
  })
}

const two_open_days = `
  {
    "days": 4,
    "meals": [
      {"name": "lunch", "courses": ["main", "main"], "days": [1, 2]},
      {"name": "supper", "courses": ["main"], "days": [1, 2]}
    ],
    "dishes": {
      "Cod": {"courses": ["main"]},
      "Chili": {"courses": ["main"]},
      "Pie": {"courses": ["main"]}
    }
  }
  `

const unsorted_menu = """
  day,meal,course,dish
  2,supper,main,Pie
  1,supper,main,Cod
  2,lunch,main,Cod
  1,lunch,main,Pie
  2,lunch,main,Chili
  1,lunch,main,Chili
  """

test "swap lists meals in solve's order, and a course's dishes in the menu's" with scenarios {
  with_tool(() => {
    expect run_on_menu("swap", two_open_days, unsorted_menu, "1 2") == CommandResult {
      stdout: """
        Day 1  lunch   Cod  Chili
        Day 1  supper  Pie
        Day 2  lunch   Pie  Chili
        Day 2  supper  Cod

        """,
    }

    expect run_on_menu("swap", two_open_days, unsorted_menu, "3 4") == CommandResult {
      stdout: """
        Day 1  lunch   Pie  Chili
        Day 1  supper  Cod
        Day 2  lunch   Cod  Chili
        Day 2  supper  Pie

        """,
    }
  })
}

test "swap prints no menu that breaks a rule or misfills a meal, and says why" with scenarios {
  options = each("", " --csv")
  with_tool(() => {
    expect run_on_menu("swap", fish_plan, fish_menu, "1 2{options}") == CommandResult {
      exit_code: 1,
      stderr: """
        The days weren't swapped, since the menu would break these rules:
        - No repeats: Chili on day 4 and Chili on day 1 of the next cycle are 1 day apart

        """,
    }

    expect run_on_menu("swap", two_open_days, unsorted_menu, "2 3{options}") == CommandResult {
      exit_code: 1,
      stderr: """
        The days weren't swapped, since the menu wouldn't fill the meals properly:
        - day 3 supper main: there's no such course to serve "Pie" in
        - day 3 lunch main: there's no such course to serve "Cod" in
        - day 3 lunch main: there's no such course to serve "Chili" in
        - day 2 lunch main: a dish is missing
        - day 2 lunch main: a dish is missing
        - day 2 supper main: a dish is missing

        """,
    }
  })
}

test "swap never drops a row that's repeated, empty or outside the cycle" with scenarios {
  row = each("1,lunch,main,Cod", "2,lunch,main,", "5,lunch,main,Pie")
  with_tool(() => {
    swapped = run_on_menu("swap", fish_plan, fish_menu + row, "1 3 --csv")
    expect swapped.exit_code == 1 and swapped.stdout == ""
  })
}
