#!/usr/bin/env python3
"""Runs the built program on a clash in the demo that takes far longer to narrow than to prove."""
from plans import demo
from program import run, save_plan

plan = demo()
next(limit for limit in plan["limits"] if limit["name"] == "Beef budget")["at_most"] = 8
for spacing, days_apart in zip(plan["spacings"], [2, 3, 5]):
    spacing["days_apart"] = days_apart

done = run("solve", save_plan(plan), "--time-limit", "5s", exit_code=1)
lines = done.stderr.splitlines()
needed = ["- Beef budget", "- Pasta 2 days apart", "- No dish again within 4 days"]
cut_short = [
    "Time ran out while narrowing the list, so some of them may play no part.",
    "Leave out any one of these, and the other rules above can all be kept:",
]
assert lines[1:] == needed or lines[-5:] == cut_short + needed, done.stderr
