#!/usr/bin/env python3
"""Runs the built program's revise on the demo, and on a school's four weeks of 80 servings.

It prints the figures that README.md gives.
"""
import collections
import copy
import json
import os
import random
import re
import subprocess
import time

MENU_D = [
    ("Roast chicken", "Tofu stir-fry", "Coleslaw"),
    ("Frittata", "Pesto pasta", "Rice"),
    ("Lentil curry", "Beef tacos", "Fruit cup"),
    ("Tuna bake", "Bean chili", "Potato wedges"),
    ("Chicken satay", "Cheese pizza", "Green salad"),
    ("Roast chicken", "Tofu stir-fry", "Coleslaw"),
    ("Pesto pasta", "Beef tacos", "Rice"),
    ("Frittata", "Lentil curry", "Fruit cup"),
    ("Cheese pizza", "Chicken satay", "Green salad"),
    ("Fish fingers", "Bean chili", "Potato wedges"),
]

Revision = collections.namedtuple("Revision", "menu new is_fewest changes seconds")


def run(plan, command, *arguments):
    with open("plan.json", "w") as file:
        json.dump(plan, file)
    words = [os.environ["PROGRAM"], command, "plan.json", *arguments]
    return subprocess.run(words, capture_output=True, text=True, timeout=150)


def run_on(plan, command, menu, *options):
    with open("menu.csv", "w") as file:
        file.write(menu)
    return run(plan, command, "menu.csv", *options)


def count_new(before, after):
    return len(set(after.splitlines()) - set(before.splitlines()))


def revise(plan, menu, *options):
    """Returns a revision that check has passed, or None if there's a clash."""
    start = time.monotonic()
    done = run_on(plan, "revise", menu, "--csv", *options)
    seconds = time.monotonic() - start
    if done.returncode == 1:
        assert done.stderr.startswith("No menu is possible.") and not done.stdout, done
        return None
    assert done.returncode == 0 and run_on(plan, "check", done.stdout).returncode == 0, done
    heading, *changes = done.stderr.splitlines()
    new, standing = re.fullmatch(r"New servings: (\d+)\. (.*)", heading).groups()
    assert int(new) == count_new(menu, done.stdout), done
    return Revision(done.stdout, int(new), standing == "No menu has fewer.", changes, seconds)


def without(plan, dish):
    return {**plan, "dishes": {name: each for name, each in plan["dishes"].items() if name != dish}}


def pinned(plan, dish, day):
    return {**plan, "pins": plan["pins"] + [{"dish": dish, "day": day}]}


def with_nuts(plan, dish):
    changed = copy.deepcopy(plan)
    changed["dishes"][dish]["allergens"] = ["nut"]
    return changed


with open(os.path.join(os.path.dirname(__file__), "../demo/school.json")) as file:
    demo = json.load(file)
menu_d = "day,meal,course,dish\n" + "".join(
    f"{day},lunch,{course},{dish}\n"
    for day, dishes in enumerate(MENU_D, 1)
    for course, dish in zip(["main", "main", "side"], dishes)
)

revision = revise(without(demo, "Tuna bake"), menu_d)
assert revision[1:4] == (1, True, ["- day 4 lunch main: Tuna bake -> Fish fingers"]), revision
assert revise(without(demo, "Bean chili"), menu_d) is None
assert revise(pinned(demo, "Lasagna", 3), menu_d)[1:3] == (3, True)
revision = revise(pinned(demo, "Lasagna", 3), menu_d, "--keep", "1,6-10")
assert revision[1:3] == (3, True), revision
assert all(2 <= int(change.split()[2]) <= 5 for change in revision.changes), revision
assert revise(without(demo, "Beef tacos"), menu_d)[1:3] == (6, True)


def school(seed, days_apart, oven_hours=4.5):
    rng = random.Random(seed)
    dishes = {}
    for course, count in [("main", 26), ("side", 13), ("dessert", 11)]:
        for number in range(count):
            ingredients = {"salt": rng.randint(1, 10) / 10}
            tags = []
            if rng.random() < 0.2:
                ingredients[rng.choice(["nuts", "stock"])] = 1
            if course == "main":
                if number < 6:
                    ingredients["beef"] = rng.randint(6, 12)
                elif number < 21:
                    tags.append("fish" if number < 10 else "vegetarian")
                if rng.random() < 0.2:
                    tags.append("pasta")
            hours = [0, 0, 0.5, 1, 1.5, 2, 2.5] if course == "main" else [0, 0, 0, 0.5, 1]
            dishes[f"{course} {number}"] = {
                "courses": [course],
                "tags": tags,
                "ingredients": ingredients,
                "equipment": {"oven": rng.choice(hours)},
            }

    a_main_daily = {"courses": ["main"], "per": "day", "at_least": 1}
    return {
        "days": 20,
        "days_per_week": 5,
        "meals": [{"name": "lunch", "courses": ["main", "main", "side", "dessert"]}],
        "allergens": ["nut"],
        "tags": ["fish", "vegetarian", "pasta"],
        "equipment": ["oven"],
        "ingredients": {
            "salt": {"allergens": []},
            "beef": {"allergens": []},
            "nuts": {"allergens": ["nut"]},
            "stock": {},
        },
        "dishes": dishes,
        "limits": [
            {"name": "Oven", "of": {"equipment": "oven"}, "per": "day", "at_most": oven_hours},
            {"name": "Beef", "of": {"ingredient": "beef"}, "per": "cycle", "at_most": 70},
            {"name": "Nut-free", "dishes": {"free_of": ["nut"]}, **a_main_daily},
            {"name": "Vegetarian", "dishes": {"tagged": ["vegetarian"]}, **a_main_daily},
            {"name": "Fish weekly", "dishes": {"tagged": ["fish"]}, "per": "week", "at_least": 1},
            {"name": "Salt", "of": {"ingredient": "salt"}, "per": "week", "at_most": 11.5},
        ],
        "spacings": [
            {"name": "Fish apart", "dishes": {"tagged": ["fish"]}, "days_apart": 3},
            {"name": "Pasta apart", "dishes": {"tagged": ["pasta"]}, "days_apart": 2},
            {"name": "No repeats", "each_dish": True, "days_apart": days_apart},
        ],
        "pins": [],
    }


for seed, days_apart in [(1, 5), (2, 7), (3, 8)]:
    plan = school(seed, days_apart)
    menu = run(plan, "solve", "--csv").stdout

    # Each main in turn is withdrawn, is pinned to some day, or gains an allergen.
    few = []
    for number in range(26):
        dish, day = f"main {number}", 1 + number * 7 % 20
        for changed in [without(plan, dish), pinned(plan, dish, day), with_nuts(plan, dish)]:
            revision = revise(changed, menu, "--time-limit", "5s")
            if revision.new <= 4:
                assert revision.is_fewest, (seed, dish, revision)
                few.append(revision)
    assert len(few) >= 60, len(few)
    needing = collections.Counter(revision.new for revision in few)
    print(f"{sorted(needing.items())} took at most {max(each.seconds for each in few):.2f} s")

    cut = school(seed, days_apart, oven_hours=2.5)
    afresh = count_new(menu, run(cut, "solve", "--csv").stdout)
    revision = revise(cut, menu, "--time-limit", "2s")
    print(f"With less oven time, {revision.new} are new, and {afresh} are when solved afresh")
    assert 4 < revision.new < afresh / 2, (seed, revision.new, afresh)

    # A third main is dropped, so on each day any two of three dishes could stay.
    two_mains = school(seed, days_apart=5)
    three_mains = school(seed, days_apart=4)
    three_mains["meals"][0]["courses"].insert(0, "main")
    three_mains["limits"][0]["at_most"] = 6
    three_mains["limits"].pop()  # There would be too much salt.
    revision = revise(two_mains, run(three_mains, "solve", "--csv").stdout)
    assert revision.is_fewest, (seed, revision)
