#!/usr/bin/env python3
"""Runs the built program on weekday lunches that have just enough dishes, or a few too few."""
import json
import os
import subprocess

CLASH = "No menu is possible. With these dishes, these rules can't all be kept:\n- No repeats\n"


def run(days, days_apart, mains, dishes, *command):
    weekdays = [day + 1 for day in range(days) if day % 7 < 5]
    plan = {
        "days": days,
        "meals": [{"name": "lunch", "courses": ["main"] * mains, "days": weekdays}],
        "dishes": {f"D{number}": {"courses": ["main"]} for number in range(dishes)},
        "spacings": [{"name": "No repeats", "each_dish": True, "days_apart": days_apart}],
    }
    with open("plan.json", "w") as file:
        json.dump(plan, file)
    words = [os.environ["PROGRAM"], *command, "--csv", "--time-limit", "10s"]
    return subprocess.run(words, capture_output=True, text=True, timeout=150)


for days, days_apart, mains, too_few, enough in [
    (21, 10, 2, [16, 17], 18),
    (21, 10, 3, [24, 25, 26], 27),
    (28, 9, 2, [14, 15], 16),
    (28, 9, 3, [21, 22, 23], 24),
]:
    solved = run(days, days_apart, mains, enough, "solve", "plan.json")
    assert solved.returncode == 0, solved
    with open("menu.csv", "w") as file:
        file.write(solved.stdout)
    for dishes in too_few:
        for command in [("solve", "plan.json"), ("revise", "plan.json", "menu.csv")]:
            done = run(days, days_apart, mains, dishes, *command)
            assert (done.returncode, done.stdout, done.stderr) == (1, "", CLASH), (days, dishes, done)
