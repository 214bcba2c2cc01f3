#!/usr/bin/env python3
"""Runs the built program on weekday lunches that have just enough dishes, or a few too few."""
from program import run, save_menu, save_plan

CLASH = "No menu is possible. With these dishes, these rules can't all be kept:\n- No repeats\n"
OPTIONS = ["--csv", "--time-limit", "10s"]


def weekday_lunches(days, days_apart, mains, dishes):
    weekdays = [day + 1 for day in range(days) if day % 7 < 5]
    return {
        "days": days,
        "meals": [{"name": "lunch", "courses": ["main"] * mains, "days": weekdays}],
        "dishes": {f"D{number}": {"courses": ["main"]} for number in range(dishes)},
        "spacings": [{"name": "No repeats", "each_dish": True, "days_apart": days_apart}],
    }


for days, days_apart, mains, too_few, enough in [
    (21, 10, 2, [16, 17], 18),
    (21, 10, 3, [24, 25, 26], 27),
    (28, 9, 2, [14, 15], 16),
    (28, 9, 3, [21, 22, 23], 24),
]:
    plan = save_plan(weekday_lunches(days, days_apart, mains, enough))
    menu = save_menu(run("solve", plan, *OPTIONS, exit_code=0).stdout)
    for dishes in too_few:
        plan = save_plan(weekday_lunches(days, days_apart, mains, dishes))
        for command in [("solve", plan), ("revise", plan, menu)]:
            done = run(*command, *OPTIONS)
            assert (done.returncode, done.stdout, done.stderr) == (1, "", CLASH), (days, dishes, done)
