// The solve command.
import server/scenarios { CommandResult, run_command, write_file }
import ../main { clash_of, run_on, run_on_menu, with_tool }
import ./samples { demo, soup_plan }

test "solve prints a table, or a file that check reads" with scenarios {
  with_tool(() => {
    solved = run_command("solve plan.json")
    expect solved.exit_code == 0 and solved.stdout.lines().size == 3
    expect solved.stdout.starts_with("Day 1  lunch  Cod, fried\nDay 2  lunch  ")
    menu = run_command("solve plan.json --csv --seed 7").stdout
    expect run_on_menu("check", soup_plan, menu).exit_code == 0
  })
}

test "a seed always gives the same menu, and other seeds give others" with scenarios {
  with_tool(() => {
    printed = List.filled_by(8, seed => run_command("solve plan.json --seed {seed}").stdout)
    expect run_command("solve plan.json --seed 3").stdout == printed[3]
    expect Set.of(printed).size > 1
  })
}

test "impossible and out of time are different answers" with scenarios {
  with_tool(() => {
    write_file("clash.json", soup_plan.replace(`"days_apart": 2`, `"days_apart": 4`))
    expect run_command("solve clash.json") == CommandResult {
      exit_code: 1,
      stderr: """
        No menu is possible. With these dishes, these rules can't all be kept:
        - Fish apart
        - Cod, fried is pinned to day 1

        """,
    }

    expect run_command("solve clash.json --time-limit 0s") == CommandResult {
      exit_code: 3,
      stderr: "Time ran out after 0s. A menu may still exist, so try a longer --time-limit.\n",
    }
  })
}

test "tuna on the demo's first day clashes with the fish on its last" with scenarios {
  plan = demo.replace(`"day": 10}`, `"day": 10}, {"dish": "Tuna bake", "day": 1}`)
  with_tool(() => {
    expect run_on(plan) == clash_of([
      "Fish 4 days apart",
      "Fish fingers is pinned to day 10",
      "Tuna bake is pinned to day 1",
    ])
  })
}
