// Runs the real main on a simulated machine. The tests here are of how any command ends, and the
// rest are filed by topic in tests/.
import server/scenarios { CommandResult, run_command, start_command, write_file }
import ./tests/samples { header, soup_plan }

pub fn with_tool(scene: fn()) {
  scenarios.run(main, autostart: false, files: [("plan.json", soup_plan)], scene)
}

pub fn run_on(plan: Str, command: Str = "solve plan.json") -> CommandResult {
  write_file("plan.json", plan)
  run_command(command)
}

pub fn run_on_menu(command: Str, plan: Str, menu: Str, arguments: Str = "") -> CommandResult {
  write_file("menu.csv", menu)
  run_on(plan, "{command} plan.json menu.csv {arguments}".trim())
}

pub fn refusal(message: Str) -> CommandResult {
  CommandResult { exit_code: 2, stderr: "menus: {message}\n" }
}

pub fn clash_of(rules: [Text]) -> CommandResult {
  CommandResult {
    exit_code: 1,
    stderr: "No menu is possible. With these dishes, these rules can't all be kept:\n"
      + rules.map(rule => "- {rule}\n").join(""),
  }
}

pub const every_command: List<Text> = [
  "solve plan.json",
  "check plan.json menu.csv",
  "revise plan.json menu.csv",
  "swap plan.json menu.csv 1 2",
  "allergens plan.json",
]

test "input that can't be used ends with 2" with scenarios {
  with_tool(() => {
    expect run_command("allergens x")
      == CommandResult { exit_code: 2, stderr: "menus: x: no such file or folder\n" }
    write_file("typo.json", soup_plan.replace(`["milk"]}`, `["mlik"]}`))
    expect run_command("allergens typo.json") == CommandResult {
      exit_code: 2,
      stderr: `menus: typo.json: the ingredient "cream" names the allergen "mlik", which isn't declared`
        + "\n",
    }

    expect run_on_menu("check", soup_plan, header + "0,lunch,main,Soup").exit_code == 2
    expect run_command("bake plan.json").exit_code == 2
  })
}

test "lost output ends with 4" with scenarios {
  with_tool(() => {
    process = start_command("allergens plan.json")
    process.close_output()
    expect process.wait_for_exit(1m) == 4
  })
}
