// The swap command. What it does with notes is in notes.tests.
import server/scenarios { CommandResult, run_command }
import ../main { refusal, run_on_menu, with_tool }
import ./samples { fish_menu, fish_plan }

test "swap exchanges two days, whichever is named first" with scenarios {
  days = each("1 3", "3 1")
  with_tool(() => {
    expect run_on_menu("swap", fish_plan, fish_menu, days) == CommandResult {
      stdout: "Day 1  lunch  Pie\nDay 2  lunch  Chili\nDay 3  lunch  Cod\nDay 4  lunch  Chili\n",
    }

    expect run_on_menu("swap", fish_plan, fish_menu, "{days} --csv") == CommandResult {
      stdout: """
        day,meal,course,dish
        1,lunch,main,Pie
        2,lunch,main,Chili
        3,lunch,main,Cod
        4,lunch,main,Chili

        """,
    }
  })
}

test "swap refuses days that can't be swapped, and says why" with scenarios {
  outside = "is outside the cycle, which has days 1 to 4"
  no_day = "isn't a day, which is a whole number from 1 to 4"
  (days, message): (Text, Text) = each(
    ("1 5", "day 5 {outside}"),
    ("0 2", "day 0 {outside}"),
    ("1 99999999999999999999", "day 99999999999999999999 {outside}"),
    ("2 2", "the swap names day 2 twice"),
    ("2 02", "the swap names day 2 twice"),
    ("1 x", "\"x\" {no_day}"),
    ("1 2.5", "\"2.5\" {no_day}"),
    ("-1 2", "\"-1\" {no_day}"),
    ("1 +2", "\"+2\" {no_day}"),
    ("1-2 3", "\"1-2\" {no_day}"),
    ("1", "too few arguments for PLAN MENU DAY-A DAY-B: expected 4 (see --help)"),
  )

  with_tool(() => {
    expect run_on_menu("swap", fish_plan, fish_menu, days) == refusal(message)
  })
}

test "swap takes no option but --csv" with scenarios {
  (arguments, named) = each(
    ("1 3 --seed 2", "--seed"),
    ("1 3 --time-limit 1s", "--time-limit"),
    ("1 3 --keep 2", "--keep"),
  )

  with_tool(() => {
    refused = run_on_menu("swap", fish_plan, fish_menu, arguments)
    expect refused.exit_code == 2 and refused.stdout == "" and refused.stderr.contains(named)
  })
}

test "swap refuses a menu's file just as check does" with scenarios {
  with_cost = fish_menu.replace("\n", ",1\n").replace("dish,1", "dish,cost")
  menu = each(with_cost, "", fish_menu + "0,lunch,main,", fish_menu + "4,lunch")
  with_tool(() => {
    refused = run_on_menu("swap", fish_plan, menu, "1 3")
    expect refused.exit_code == 2 and refused == run_command("check plan.json menu.csv")
  })
}

const two_open_days = `
  {
    "days": 4,
    "meals": [
      {"name": "lunch", "courses": ["main", "main"], "days": [1, 2]},
      {"name": "supper", "courses": ["main"], "days": [1, 2]}
    ],
    "dishes": {
      "Cod": {"courses": ["main"]},
      "Chili": {"courses": ["main"]},
      "Pie": {"courses": ["main"]}
    }
  }
  `

const unsorted_menu = """
  day,meal,course,dish
  2,supper,main,Pie
  1,supper,main,Cod
  2,lunch,main,Cod
  1,lunch,main,Pie
  2,lunch,main,Chili
  1,lunch,main,Chili
  """

test "swap lists meals in solve's order, and a course's dishes in the menu's" with scenarios {
  with_tool(() => {
    expect run_on_menu("swap", two_open_days, unsorted_menu, "1 2") == CommandResult {
      stdout: """
        Day 1  lunch   Cod  Chili
        Day 1  supper  Pie
        Day 2  lunch   Pie  Chili
        Day 2  supper  Cod

        """,
    }

    expect run_on_menu("swap", two_open_days, unsorted_menu, "3 4") == CommandResult {
      stdout: """
        Day 1  lunch   Pie  Chili
        Day 1  supper  Cod
        Day 2  lunch   Cod  Chili
        Day 2  supper  Pie

        """,
    }
  })
}

test "swap prints no menu that breaks a rule or misfills a meal, and says why" with scenarios {
  options = each("", " --csv")
  with_tool(() => {
    expect run_on_menu("swap", fish_plan, fish_menu, "1 2{options}") == CommandResult {
      exit_code: 1,
      stderr: """
        The days weren't swapped, since the menu would break these rules:
        - No repeats: Chili on day 4 and Chili on day 1 of the next cycle are 1 day apart

        """,
    }

    expect run_on_menu("swap", two_open_days, unsorted_menu, "2 3{options}") == CommandResult {
      exit_code: 1,
      stderr: """
        The days weren't swapped, since the menu wouldn't fill the meals properly:
        - day 3 supper main: there's no such course to serve "Pie" in
        - day 3 lunch main: there's no such course to serve "Cod" in
        - day 3 lunch main: there's no such course to serve "Chili" in
        - day 2 lunch main: a dish is missing
        - day 2 lunch main: a dish is missing
        - day 2 supper main: a dish is missing

        """,
    }
  })
}

test "swap never drops a row that's repeated, empty or outside the cycle" with scenarios {
  row = each("1,lunch,main,Cod", "2,lunch,main,", "5,lunch,main,Pie")
  with_tool(() => {
    swapped = run_on_menu("swap", fish_plan, fish_menu + row, "1 3 --csv")
    expect swapped.exit_code == 1 and swapped.stdout == ""
  })
}
