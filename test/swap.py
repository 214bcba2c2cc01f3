#!/usr/bin/env python3
"""Runs the built program's swap on the demo, and on a cycle of 1,000 days and 2,000 dishes."""
import csv
import io
import itertools
import json
import os
import random
import subprocess

DEMO = os.path.join(os.path.dirname(__file__), "../demo/school.json")
COLUMNS = ["day", "meal", "course", "dish"]

# What solve gave for the demo when swap was added: two mains and a side each day.
DEMO_LUNCHES = [
    ["Roast chicken", "Tofu stir-fry", "Coleslaw"],
    ["Frittata", "Pesto pasta", "Rice"],
    ["Lentil curry", "Beef tacos", "Fruit cup"],
    ["Tuna bake", "Bean chili", "Potato wedges"],
    ["Chicken satay", "Cheese pizza", "Green salad"],
    ["Roast chicken", "Tofu stir-fry", "Coleslaw"],
    ["Pesto pasta", "Beef tacos", "Rice"],
    ["Frittata", "Lentil curry", "Fruit cup"],
    ["Cheese pizza", "Chicken satay", "Green salad"],
    ["Fish fingers", "Bean chili", "Potato wedges"],
]


def run(*arguments):
    command = [os.environ["PROGRAM"], *map(str, arguments)]
    return subprocess.run(command, capture_output=True, timeout=60)


def save(name, rows):
    with open(name, "w", newline="", encoding="utf-8") as file:
        csv.writer(file).writerows(rows)


def swap(plan, rows, a, b):
    save("menu.csv", rows)
    done = run("swap", plan, "menu.csv", a, b, "--csv")
    assert (done.returncode, done.stderr) == (0, b""), (a, b, done.returncode, done.stderr)
    return list(csv.reader(io.StringIO(done.stdout.decode(), newline="")))


def lunch_rows(lunches):
    return [COLUMNS] + [
        [str(day), "lunch", course, dish]
        for day, dishes in enumerate(lunches, 1)
        for course, dish in zip(["main", "main", "side"], dishes)
    ]


def by_hand(rows, a, b):
    """Renumbers the rows of a sorted menu, and sorts them again."""
    days = {str(a): str(b), str(b): str(a)}
    renumbered = [[days.get(day, day), *rest] for day, *rest in rows[1:]]
    return rows[:1] + sorted(renumbered, key=lambda row: int(row[0]))


menu = lunch_rows(DEMO_LUNCHES)
exchanged = [["Frittata", "Lentil curry", "Fruit cup"], ["Pesto pasta", "Beef tacos", "Rice"]]
assert swap(DEMO, menu, 7, 8) == lunch_rows(DEMO_LUNCHES[:6] + exchanged + DEMO_LUNCHES[8:])

# Two days are swapped if check would pass the menu. Otherwise swap lists just what check would.
for a, b in itertools.combinations(range(1, 11), 2):
    save("by_hand.csv", by_hand(menu, a, b))
    checked = run("check", DEMO, "by_hand.csv")
    if checked.returncode == 0:
        assert swap(DEMO, menu, a, b) == by_hand(menu, a, b)
    else:
        save("menu.csv", menu)
        done = run("swap", DEMO, "menu.csv", a, b)
        assert (done.returncode, done.stdout) == (1, b""), (a, b)
        assert done.stderr.splitlines()[1:] == checked.stdout.splitlines()[1:], (a, b)

# This is README.md's example. If the solver is tuned, it may need two other days.
with open("solved.csv", "wb") as file:
    file.write(run("solve", DEMO, "--csv").stdout)
assert run("swap", DEMO, "solved.csv", 7, 8).returncode == 0

# The largest cycle, with its rows shuffled and a note on each that CSV has to quote.
meals = ["supper", "breakfast", "lunch"]
courses = ["soup", "main", "side", "dessert"]
with open("plan.json", "w") as file:
    plan = {
        "days": 1000,
        "meals": [{"name": meal, "courses": courses} for meal in meals],
        "dishes": {f"dish {number}": {"courses": [courses[number % 4]]} for number in range(2000)},
    }
    json.dump(plan, file)

menu = [COLUMNS + ["notes"]] + [
    [str(day), meal, course, f"dish {slot % 2000}", f' ="crème", {slot}\r\nlate ']
    for slot, (day, meal, course) in enumerate(itertools.product(range(1, 1001), meals, courses))
]
shuffled = menu[:1] + random.Random(1).sample(menu[1:], len(menu) - 1)
swapped = swap("plan.json", shuffled, 1000, 1)
assert swapped == by_hand(menu, 1, 1000)
assert swap("plan.json", swapped, 1, 1000) == menu
