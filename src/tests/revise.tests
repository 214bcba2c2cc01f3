// The revise command. What it does with notes is in notes.tests.
import server/scenarios { CommandResult, run_command }
import ../main { clash_of, refusal, run_on_menu, with_tool }
import ./samples { chili_or_pie, fish_menu, fish_plan, header, tuna_pinned, two_mains }

fn without_pie() -> Text { fish_plan.replace(`"Pie": {"courses": ["main"]},`, "") }

// A lunch a day of these dishes, which have been shown to be the fewest new servings.
pub fn revised_to(dishes: [Text], new_servings: Int, changes: [Text]) -> CommandResult {
  CommandResult {
    stdout: List.filled_by(dishes.size, day => "Day {day + 1}  lunch  {dishes[day]}\n").join(""),
    stderr: "New servings: {new_servings}. No menu has fewer.\n"
      + changes.map(change => "- {change}\n").join(""),
  }
}

pub fn revised_for_tuna() -> CommandResult {
  revised_to(["Pie", "Chili", "Pie", "Tuna"], 2, [
    "day 1 lunch main: Cod -> Pie",
    "day 4 lunch main: Chili -> Tuna",
  ])
}

test "revise leaves a good menu alone, and fills in for a withdrawn dish with variety"
    with scenarios {
  seed = "--seed {each(1..5)}"
  with_tuna: List<Text> = ["Cod", "Chili", "Tuna", "Chili"]
  with_tool(() => {
    expect run_on_menu("revise", fish_plan, fish_menu, seed)
      == revised_to(["Cod", "Chili", "Pie", "Chili"], 0, [])
    expect run_on_menu("revise", without_pie(), fish_menu, seed)
      == revised_to(with_tuna, 1, ["day 3 lunch main: Pie -> Tuna"])
    expect run_on_menu("revise", without_pie(), fish_menu.replace("Pie", ""), seed)
      == revised_to(with_tuna, 1, ["day 3 lunch main: nothing -> Tuna"])
  })
}

test "revise makes room for a pin across the end of the cycle" with scenarios {
  options = each("", "--keep 2-3", "--keep 3,2-3")
  with_tool(() => {
    expect run_on_menu("revise", tuna_pinned(), fish_menu, options) == revised_for_tuna()
  })
}

test "a kept day is named in a clash, whichever --keep lists it" with scenarios {
  options = each("--keep 1-2", "--keep 1 --keep 2", "--keep 2 --keep 1")
  with_tool(() => {
    expect run_on_menu("revise", tuna_pinned(), fish_menu, options)
      == clash_of(["Fish", "Tuna is pinned to day 4", "Day 1 is kept"])
  })
}

test "revise refuses days that can't be kept, and says why" with scenarios {
  outside = "is outside the cycle, which has days 1 to 4"
  (plan, list, message): (Text, Text, Text) = each(
    (fish_plan, "5", "--keep: day 5 {outside}"),
    (fish_plan, "0", "--keep: day 0 {outside}"),
    (fish_plan, "3-2", "--keep: the range 3-2 runs backward"),
    (fish_plan, "1,,2", `--keep: "1,,2" isn't a list of days and ranges, such as 1-5,8`),
    (fish_plan, "1-1000000000", "--keep: day 1000000000 {outside}"),
    (
      without_pie(),
      "3",
      `a kept day doesn't fill its meals properly: day 3 lunch main: there's no dish called "Pie"`,
    ),
  )

  with_tool(() => {
    expect run_on_menu("revise", plan, fish_menu, "--keep {list}") == refusal(message)
  })
}

test "revise follows a cycle that got shorter or longer" with scenarios {
  with_tool(() => {
    expect run_on_menu("revise", fish_plan.replace(`"days": 4`, `"days": 3`), fish_menu)
      == revised_to(["Cod", "Chili", "Pie"], 0, ["day 4 lunch main: Chili -> nothing"])
    expect run_on_menu("revise", fish_plan.replace(`"days": 4`, `"days": 5`), fish_menu)
      == revised_to(["Cod", "Chili", "Pie", "Chili", "Pie"], 1, [
        "day 5 lunch main: nothing -> Pie",
      ])
  })
}

fn revise_mains(dishes: [Text], options: Str = "") -> CommandResult {
  rows = dishes.map(dish => "1,lunch,main,{dish}\n").join("")
  run_on_menu("revise", two_mains, header + rows, options)
}

test "revise ignores the order in a course, and drops its repeated and unknown dishes"
    with scenarios {
  with_tool(() => {
    expect revise_mains(["Chili", "Pie"]) == revised_to(["Chili  Pie"], 0, [])
    expect revise_mains(["Pie", "Chili"]) == revised_to(["Pie  Chili"], 0, [])
    expect revise_mains(["Pie", "Pie"]).stderr
      == "New servings: 1. No menu has fewer.\n- day 1 lunch main: Pie -> Chili\n"
    expect revise_mains(["Stew", "Ham", "Pie"])
      == revised_to(["Pie  Chili"], 1, ["day 1 lunch main: Ham, Stew -> Chili"])
  })
}

test "revise ends as solve does if there's no menu or no time" with scenarios {
  options = each("", "--time-limit 0s")
  with_tool(() => {
    plan = tuna_pinned().replace(`"day": 4}`, `"day": 4}, {"dish": "Cod", "day": 1}`)
    revised = run_on_menu("revise", plan, fish_menu, options)
    expect revised.exit_code == if options == "" { 1 } else { 3 }
    expect revised == run_command("solve plan.json {options}".trim())
  })
}

test "revise refuses a menu's file just as check does" with scenarios {
  menu =
    each("", fish_menu.replace("dish", "Dish"), fish_menu + "0,lunch,main,", fish_menu + "4,lunch")
  with_tool(() => {
    revised = run_on_menu("revise", fish_plan, menu)
    expect revised.exit_code == 2 and revised == run_command("check plan.json menu.csv")
  })
}

test "a kept day with a dish twice is a clash, and a day with no meals may be kept" with scenarios {
  plan = chili_or_pie.replace(`"lunch", "courses": [`, `"lunch", "days": [1], "courses": ["main", `)
  menu = header + "1,lunch,main,Pie\n1,lunch,main,Pie\n"
  with_tool(() => {
    expect run_on_menu("revise", plan, menu, "--keep 1")
      == clash_of(["No dish twice in one meal", "Day 1 is kept"])

    revised = run_on_menu("revise", plan, menu, "--keep 2")
    expect revised.exit_code == 0
    expect revised.stderr
      == "New servings: 1. No menu has fewer.\n- day 1 lunch main: Pie -> Chili\n"
  })
}
