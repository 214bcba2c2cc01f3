// What a plan may say, and how every command refuses one that it can't use.
import server/scenarios { CommandResult, run_command, write_file }
import ../main { clash_of, every_command, refusal, run_on, run_on_menu, with_tool }
import ./revise { revised_to }
import ./samples { chili_or_pie, demo, fish_menu, header, sausage_plan, two_mains }

const no_pork =
  `{"name": "No pork", "dishes": {"containing": ["pork"]}, "per": "cycle", "at_most": 0}`

fn pork_plan(limit: Str) -> Text {
  sausage_plan.replace(`"limits": []`, "\"limits\": [{limit}]")
}

fn no_recipe(rule: Str, dish: Str) -> CommandResult {
  refusal(
    "plan.json: the rule \"{rule}\" names an ingredient, but no ingredients are listed for \"{dish}\""
  )
}

test "every command refuses a ban on pork while a sausage has no recipe" with scenarios {
  whole = pork_plan(no_pork)
  plan = each(
    whole.replace(`"Chili": {"courses": ["main"], "ingredients": {"beans": 5}},`, ""),
    whole,
    whole.replace(`"Sausage": {`, `"Sausage": {"ingredients": {}, "allergens": [], `),
  )

  command = each(every_command)
  with_tool(() => {
    write_file("menu.csv", header + "1,lunch,main,Sausage\n2,lunch,main,Sausage")
    expect run_on(plan, command) == no_recipe("No pork", "Sausage")
  })
}

test "a dish needs no recipe if the rule leaves its course out" with scenarios {
  mains = pork_plan(no_pork).replace(`"Sausage": {`, `"Sausage": {"ingredients": {"pork": 3}, `)
  sides = mains
    .replace(`"lunch", "courses": ["main"`, `"lunch", "courses": ["main", "side"`)
    .replace(`"Ham":`, `"Apple": {"courses": ["side"]}, "Ham":`)
  with_tool(() => {
    expect run_on(mains) == CommandResult { stdout: "Day 1  lunch  Chili\nDay 2  lunch  Chili\n" }
    expect run_on(sides) == no_recipe("No pork", "Apple")
    expect run_on(sides.replace(`"per"`, `"courses": ["main"], "per"`))
      == CommandResult { stdout: "Day 1  lunch  Chili  Apple\nDay 2  lunch  Chili  Apple\n" }
  })
}

test "a budget or a spacing on pork needs the recipes of the dishes that it could pick"
    with scenarios {
  budget =
    pork_plan(`{"name": "Pork budget", "of": {"ingredient": "pork"}, "per": "cycle", "at_most": 5}`)
  ham_budget = budget.replace(`"per"`, `"dishes": {"named": ["Ham"]}, "per"`)
  spacing = sausage_plan.replace(
    `"limits": []`,
    `"spacings": [{"name": "Pork apart", "dishes": {"containing": ["pork"]}, "days_apart": 2}]`,
  )

  with_tool(() => {
    expect run_on(budget) == no_recipe("Pork budget", "Sausage")
    expect run_on(ham_budget).exit_code == 0
    expect run_on_menu(
      "check",
      ham_budget,
      header + "1,lunch,main,Ham\n2,lunch,main,Sausage",
    ).exit_code == 0
    expect run_on(spacing) == no_recipe("Pork apart", "Sausage")
    expect run_on(sausage_plan).exit_code == 0
  })
}

fn plan_sized(days: Int, dishes: Size) -> Text {
  listed = List.filled_by(dishes, number => "\"dish {number}\": " + `{"courses": ["main"]}`)
  `{"days": DAYS, "meals": [{"name": "lunch", "courses": ["main"]}], "dishes": {DISHES}}`
    .replace("DAYS", "{days}")
    .replace("DISHES", listed.join(", "))
}

test "a plan may have 1,000 days or 2,000 dishes" with scenarios {
  (days, dishes) = each((1000, 1), (1, 2000))
  with_tool(() => {
    solved = run_on(plan_sized(days, Size(dishes)))
    expect solved.exit_code == 0 and solved.stdout.lines().size == days
  })
}

test "every command refuses a larger plan, and names the field and its limit" with scenarios {
  command = each(every_command)
  with_tool(() => {
    write_file("menu.csv", header)
    expect run_on(plan_sized(1001, 1), command)
      == refusal("plan.json: there are 1,001 days, but a description may have at most 1,000")
    expect run_on(plan_sized(1_000_000_000, 1), command) == refusal(
      "plan.json: there are 1,000,000,000 days, but a description may have at most 1,000"
    )
    expect run_on(plan_sized(1, 2001), command)
      == refusal("plan.json: there are 2,001 dishes, but a description may have at most 2,000")
  })
}

fn is_refusal_of(field: Str, ended: CommandResult) -> Bool {
  ended.exit_code == 2 and ended.stdout == "" and ended.stderr.contains("\"{field}\"")
}

test "every command refuses a null in an allergen rule, and names its field" with scenarios {
  plan = demo.replace(`"free_of": ["peanut", "tree nut"]`, `"free_of": null`)
  command = each(every_command)
  with_tool(() => {
    write_file("menu.csv", fish_menu)
    expect is_refusal_of("limits[0].dishes.free_of", run_on(plan, command))
  })
}

test "a null isn't taken for a field that's left out" with scenarios {
  (written, with_null, field) = each(
    (`["fish"]}, "days_apart"`, `null}, "days_apart"`, "spacings[0].dishes.tagged"),
    (`"cod": {"allergens": ["fish"]`, `"cod": {"allergens": null`, "ingredients.cod.allergens"),
    (`["main"], "per"`, `["main"], "at_most": null, "per"`, "limits[0].at_most"),
    (`"name": "lunch"`, `"name": "lunch", "days": null`, "meals[0].days"),
    (`"day": 5`, `"day": 5, "meal": null`, "pins[0].meal"),
  )

  with_tool(() => {
    expect is_refusal_of(field, run_on(demo.replace(written, with_null)))
  })
}

test "a dish with no name is refused, since a menu's file would show it as a gap" with scenarios {
  command = each(every_command)
  with_tool(() => {
    write_file("menu.csv", header + "1,lunch,main,\n1,lunch,main,Pie\n")
    expect run_on(two_mains.replace("Chili", ""), command)
      == refusal("plan.json: a dish's name is empty")
    expect run_on_menu(
      "revise",
      two_mains.replace("Chili", "Stew"),
      header + "1,lunch,main,Stew\n1,lunch,main,Pie\n",
    ) == revised_to(["Stew  Pie"], 0, [])
  })
}

test "allergens doesn't let missing information look like none" with scenarios {
  with_tool(() => {
    expect run_command("allergens plan.json").stdout == """
      Dish        Allergens
      Cod, fried  fish
      Soup        milk, and UNKNOWN: no information for stock
      Beans       none

      """
  })
}

const brownie_plan = `
  {
    "days": 1,
    "meals": [{"name": "lunch", "courses": ["main"]}],
    "allergens": ["milk", "nut"],
    "dishes": {"Brownie": {"courses": ["main"]}},
    "limits": [{"name": "No nuts", "dishes": {"may_contain": ["nut"]}, "per": "cycle", "at_most": 0}]
  }
  `

test "the allergens of a dish with no recipe are its whole label" with scenarios {
  labeled = brownie_plan.replace(`"Brownie": {`, `"Brownie": {"allergens": ["milk"], `)
  with_tool(() => {
    expect run_on(brownie_plan) == clash_of(["No nuts"])
    expect run_on(labeled) == CommandResult { stdout: "Day 1  lunch  Brownie\n" }
  })
}

fn with_daily_limit(at_most: Str) -> Text {
  limit = `{"name": "Servings", "per": "day", "at_most": BOUND}`.replace("BOUND", at_most)
  chili_or_pie.replace(`"pins": []`, "\"limits\": [{limit}]")
}

test "a bound that's too large to be an amount is refused" with scenarios {
  with_tool(() => {
    solved = run_on(with_daily_limit("9223372036854"))
    expect solved.exit_code == 0 and solved.stdout.lines().size == 2
    refused = run_on(with_daily_limit("9223372036855"))
    expect is_refusal_of("limits[0].at_most", refused)
      and refused.stderr.contains("is out of range")
  })
}
