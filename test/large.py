#!/usr/bin/env python3
"""Runs the built program on a hospital's cycle: 280 dishes and 12 slots a day."""
import json
import os
import random
import subprocess
import time


def hospital(days):
    rng = random.Random(1)
    dishes = {}
    for course, count in [("cereal", 80), ("main", 80), ("side", 80), ("dessert", 40)]:
        for number in range(count):
            ingredients = {"salt": rng.randint(1, 10) / 10}
            tags = []
            if rng.random() < 0.2:
                ingredients[rng.choice(["pesto", "stock"])] = 1
            if course == "main" and number < 25:
                ingredients["ragu"] = rng.randint(8, 30)
            elif course == "main" and number < 65:
                tags = ["fish" if number < 35 else "vegetarian"]
            dishes[f"{course} {number}"] = {
                "courses": [course],
                "tags": tags,
                "ingredients": ingredients,
                "equipment": {"oven": rng.choice([0, 0, 0, 0.5, 1, 2.5])},
            }

    hot_meal = ["main", "main", "side", "side", "dessert"]
    each_meal = {"courses": ["main"], "per": "meal", "at_least": 1}
    return {
        "days": days,
        "meals": [
            {"name": "breakfast", "courses": ["cereal", "cereal"]},
            {"name": "lunch", "courses": hot_meal},
            {"name": "supper", "courses": hot_meal},
        ],
        "allergens": ["nut"],
        "tags": ["fish", "vegetarian"],
        "equipment": ["oven"],
        "ingredients": {
            "salt": {"allergens": []},
            "beef": {"allergens": []},
            "pesto": {"allergens": ["nut"]},
            "stock": {},
            "ragu": {"made_of": {"beef": 0.4, "salt": 0.01}},
        },
        "dishes": dishes,
        "limits": [
            {"name": "Fish weekly", "dishes": {"tagged": ["fish"]}, "per": "week", "at_least": 2},
            {"name": "Nut-free", "dishes": {"free_of": ["nut"]}, **each_meal},
            {"name": "Vegetarian", "dishes": {"tagged": ["vegetarian"]}, **each_meal},
            {"name": "Oven", "of": {"equipment": "oven"}, "per": "day", "at_most": 6},
            {"name": "Salt", "of": {"ingredient": "salt"}, "per": "day", "at_most": 6.5},
            {"name": "Beef", "of": {"ingredient": "beef"}, "per": "cycle", "at_most": 5 * days},
        ],
        "spacings": [
            {"name": "Fish apart", "dishes": {"tagged": ["fish"]}, "days_apart": 3},
            {"name": "No repeats", "each_dish": True, "days_apart": 10},
        ],
        "pins": [{"dish": f"main {65 + week}", "day": 7 * week + 3} for week in range(4)],
    }


def run(expected_code, *arguments):
    done = subprocess.run([os.environ["PROGRAM"], *arguments], capture_output=True, text=True)
    assert done.returncode == expected_code, (arguments, done.returncode, done.stderr)
    return done


def solve(expected_code, plan, time_limit="120s"):
    with open("plan.json", "w") as file:
        json.dump(plan, file)
    return run(expected_code, "solve", "plan.json", "--csv", "--time-limit", time_limit)


for days in [28, 364]:
    menu = solve(0, hospital(days)).stdout
    assert len(menu.splitlines()) == 1 + 12 * days
    with open("menu.csv", "w") as file:
        file.write(menu)
    run(0, "check", "plan.json", "menu.csv")
    assert len(run(0, "allergens", "plan.json").stdout.splitlines()) == 1 + 280

# Four weeks need fish 8 times, and at 4 days apart there's room for 7.
plan = hospital(28)
plan["spacings"][0]["days_apart"] = 4
assert solve(1, plan).stderr.splitlines()[1:] == ["- Fish weekly", "- Fish apart"]

# The real clock stops a solve that can't finish in time.
start = time.monotonic()
assert solve(3, hospital(364), "20ms").stderr.startswith("Time ran out")
assert time.monotonic() - start < 10
