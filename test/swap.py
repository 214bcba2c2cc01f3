#!/usr/bin/env python3
"""Runs the built program's swap on the demo, and on a cycle of 1,000 days and 2,000 dishes."""
import csv
import io
import itertools
import random

from plans import DEMO, DEMO_LUNCHES, demo_rows
from program import run, save_menu, save_plan


def save_rows(rows):
    text = io.StringIO(newline="")
    csv.writer(text).writerows(rows)
    return save_menu(text.getvalue())


def swap(plan, rows, a, b):
    done = run("swap", plan, save_rows(rows), a, b, "--csv", exit_code=0, timeout=60)
    assert done.stderr == "", (a, b, done.stderr)
    return list(csv.reader(io.StringIO(done.stdout, newline="")))


def by_hand(rows, a, b):
    """Renumbers the rows of a sorted menu, and sorts them again."""
    days = {str(a): str(b), str(b): str(a)}
    renumbered = [[days.get(day, day), *rest] for day, *rest in rows[1:]]
    return rows[:1] + sorted(renumbered, key=lambda row: int(row[0]))


menu = demo_rows()
exchanged = [["Frittata", "Lentil curry", "Fruit cup"], ["Pesto pasta", "Beef tacos", "Rice"]]
assert swap(DEMO, menu, 7, 8) == demo_rows(DEMO_LUNCHES[:6] + exchanged + DEMO_LUNCHES[8:])

# Two days are swapped if check would pass the menu. Otherwise swap lists just what check would.
for a, b in itertools.combinations(range(1, 11), 2):
    checked = run("check", DEMO, save_rows(by_hand(menu, a, b)))
    if checked.returncode == 0:
        assert swap(DEMO, menu, a, b) == by_hand(menu, a, b)
    else:
        done = run("swap", DEMO, save_rows(menu), a, b)
        assert (done.returncode, done.stdout) == (1, ""), (a, b)
        assert done.stderr.splitlines()[1:] == checked.stdout.splitlines()[1:], (a, b)

# What solve prints can be swapped too. If the solver is tuned, it may need two other days.
run("swap", DEMO, save_menu(run("solve", DEMO, "--csv").stdout), 7, 8, exit_code=0)

# The largest cycle, with its rows shuffled and a note on each that CSV has to quote.
meals = ["supper", "breakfast", "lunch"]
courses = ["soup", "main", "side", "dessert"]
plan = save_plan({
    "days": 1000,
    "meals": [{"name": meal, "courses": courses} for meal in meals],
    "dishes": {f"dish {number}": {"courses": [courses[number % 4]]} for number in range(2000)},
})

menu = [["day", "meal", "course", "dish", "notes"]] + [
    [str(day), meal, course, f"dish {slot % 2000}", f' ="crème", {slot}\r\nlate ']
    for slot, (day, meal, course) in enumerate(itertools.product(range(1, 1001), meals, courses))
]
shuffled = menu[:1] + random.Random(1).sample(menu[1:], len(menu) - 1)
swapped = swap(plan, shuffled, 1000, 1)
assert swapped == by_hand(menu, 1, 1000)
assert swap(plan, swapped, 1, 1000) == menu
