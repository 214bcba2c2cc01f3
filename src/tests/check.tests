// The check command.
import server/scenarios { CommandResult }
import ../main { refusal, run_on_menu, with_tool }
import ./samples { header, sausage_plan, soup_plan }

const first_days = header + "1,lunch,main,\"Cod, fried\"\n2,lunch,main,Soup\n"

test "check passes a good menu, and says what's wrong with a bad one" with scenarios {
  with_tool(() => {
    expect run_on_menu("check", soup_plan, first_days + "3,lunch,main,Beans")
      == CommandResult { stdout: "The menu keeps every rule.\n" }
    expect run_on_menu("check", soup_plan, first_days + "3,lunch,main,\"Cod, fried\"")
      == CommandResult {
        exit_code: 1,
        stdout: """
          The menu breaks these rules:
          - Fish apart: Cod, fried on day 3 and Cod, fried on day 1 of the next cycle are 1 day apart

          """,
      }

    expect run_on_menu("check", soup_plan, first_days) == CommandResult {
      exit_code: 1,
      stdout: """
        The menu doesn't fill the meals properly, so its rules weren't checked:
        - day 3 lunch main: a dish is missing

        """,
    }
  })
}

test "check refuses a column that it wouldn't read, but not notes or empty ones" with scenarios {
  rows = "1,lunch,main,Ham,Chili\n2,lunch,main,Chili,\n"
  passed = CommandResult { stdout: "The menu keeps every rule.\n" }
  (file, expected) = each(
    (
      "day,meal,course,dish,dish 2\n{rows}",
      refusal(
        `menu.csv: column 5 is headed "dish 2", which isn't one of: day, meal, course, dish, notes`
      ),
    ),
    (
      "day,meal,course,dish,\n{rows}",
      refusal("menu.csv: column 5 has no heading, but isn't empty on line 2"),
    ),
    ("day,meal,course,dish,notes\n{rows}", passed),
    ("day,meal,course,dish,,\n1,lunch,main,Ham,,\n2,lunch,main,Chili,,\n", passed),
  )

  with_tool(() => { expect run_on_menu("check", sausage_plan, file) == expected })
}
