"""The plans that the scripts try, and ways to change one."""
import copy
import json
import os
import random

DEMO = os.path.join(os.path.dirname(__file__), "../demo/school.json")

# A menu that keeps the demo's rules: two mains and a side each day.
DEMO_LUNCHES = [
    ["Roast chicken", "Tofu stir-fry", "Coleslaw"],
    ["Frittata", "Pesto pasta", "Rice"],
    ["Lentil curry", "Beef tacos", "Fruit cup"],
    ["Tuna bake", "Bean chili", "Potato wedges"],
    ["Chicken satay", "Cheese pizza", "Green salad"],
    ["Roast chicken", "Tofu stir-fry", "Coleslaw"],
    ["Pesto pasta", "Beef tacos", "Rice"],
    ["Frittata", "Lentil curry", "Fruit cup"],
    ["Cheese pizza", "Chicken satay", "Green salad"],
    ["Fish fingers", "Bean chili", "Potato wedges"],
]


def demo_rows(lunches=DEMO_LUNCHES):
    """Returns the rows of a menu's file, with its header."""
    return [["day", "meal", "course", "dish"]] + [
        [str(day), "lunch", course, dish]
        for day, dishes in enumerate(lunches, 1)
        for course, dish in zip(["main", "main", "side"], dishes)
    ]


def demo():
    with open(DEMO) as file:
        return json.load(file)


def long_demo(sittings):
    """Returns 1,000 days of the demo, with this many lunches a day that each keep its spacings."""
    plan = demo()
    names = [f"lunch {number}" for number in range(sittings)]
    plan["days"] = 1000
    plan["meals"] = [{**plan["meals"][0], "name": name} for name in names]
    plan["spacings"] = [
        {**spacing, "name": f"{spacing['name']} at {name}", "meals": [name]}
        for spacing in plan["spacings"]
        for name in names
    ]
    plan["limits"] = [limit for limit in plan["limits"] if limit["name"] != "Beef budget"]
    for limit in plan["limits"]:
        if limit["per"] == "day":
            limit["per"] = "meal"
    return plan


def school(seed, days_apart, oven_hours=4.5):
    """Four weeks of lunches, with 80 servings and 50 dishes."""
    rng = random.Random(seed)
    dishes = {}
    for course, count in [("main", 26), ("side", 13), ("dessert", 11)]:
        for number in range(count):
            ingredients = {"salt": rng.randint(1, 10) / 10}
            tags = []
            if rng.random() < 0.2:
                ingredients[rng.choice(["nuts", "stock"])] = 1
            if course == "main":
                if number < 6:
                    ingredients["beef"] = rng.randint(6, 12)
                elif number < 21:
                    tags.append("fish" if number < 10 else "vegetarian")
                if rng.random() < 0.2:
                    tags.append("pasta")
            hours = [0, 0, 0.5, 1, 1.5, 2, 2.5] if course == "main" else [0, 0, 0, 0.5, 1]
            dishes[f"{course} {number}"] = {
                "courses": [course],
                "tags": tags,
                "ingredients": ingredients,
                "equipment": {"oven": rng.choice(hours)},
            }

    a_main_daily = {"courses": ["main"], "per": "day", "at_least": 1}
    return {
        "days": 20,
        "days_per_week": 5,
        "meals": [{"name": "lunch", "courses": ["main", "main", "side", "dessert"]}],
        "allergens": ["nut"],
        "tags": ["fish", "vegetarian", "pasta"],
        "equipment": ["oven"],
        "ingredients": {
            "salt": {"allergens": []},
            "beef": {"allergens": []},
            "nuts": {"allergens": ["nut"]},
            "stock": {},
        },
        "dishes": dishes,
        "limits": [
            {"name": "Oven", "of": {"equipment": "oven"}, "per": "day", "at_most": oven_hours},
            {"name": "Beef", "of": {"ingredient": "beef"}, "per": "cycle", "at_most": 70},
            {"name": "Nut-free", "dishes": {"free_of": ["nut"]}, **a_main_daily},
            {"name": "Vegetarian", "dishes": {"tagged": ["vegetarian"]}, **a_main_daily},
            {"name": "Fish weekly", "dishes": {"tagged": ["fish"]}, "per": "week", "at_least": 1},
            {"name": "Salt", "of": {"ingredient": "salt"}, "per": "week", "at_most": 11.5},
        ],
        "spacings": [
            {"name": "Fish apart", "dishes": {"tagged": ["fish"]}, "days_apart": 3},
            {"name": "Pasta apart", "dishes": {"tagged": ["pasta"]}, "days_apart": 2},
            {"name": "No repeats", "each_dish": True, "days_apart": days_apart},
        ],
        "pins": [],
    }


def hospital(days):
    """Three meals a day, with 12 slots and 280 dishes."""
    rng = random.Random(1)
    dishes = {}
    for course, count in [("cereal", 80), ("main", 80), ("side", 80), ("dessert", 40)]:
        for number in range(count):
            ingredients = {"salt": rng.randint(1, 10) / 10}
            tags = []
            if rng.random() < 0.2:
                ingredients[rng.choice(["pesto", "stock"])] = 1
            if course == "main" and number < 25:
                ingredients["ragu"] = rng.randint(8, 30)
            elif course == "main" and number < 65:
                tags = ["fish" if number < 35 else "vegetarian"]
            dishes[f"{course} {number}"] = {
                "courses": [course],
                "tags": tags,
                "ingredients": ingredients,
                "equipment": {"oven": rng.choice([0, 0, 0, 0.5, 1, 2.5])},
            }

    hot_meal = ["main", "main", "side", "side", "dessert"]
    each_meal = {"courses": ["main"], "per": "meal", "at_least": 1}
    return {
        "days": days,
        "meals": [
            {"name": "breakfast", "courses": ["cereal", "cereal"]},
            {"name": "lunch", "courses": hot_meal},
            {"name": "supper", "courses": hot_meal},
        ],
        "allergens": ["nut"],
        "tags": ["fish", "vegetarian"],
        "equipment": ["oven"],
        "ingredients": {
            "salt": {"allergens": []},
            "beef": {"allergens": []},
            "pesto": {"allergens": ["nut"]},
            "stock": {},
            "ragu": {"made_of": {"beef": 0.4, "salt": 0.01}},
        },
        "dishes": dishes,
        "limits": [
            {"name": "Fish weekly", "dishes": {"tagged": ["fish"]}, "per": "week", "at_least": 2},
            {"name": "Nut-free", "dishes": {"free_of": ["nut"]}, **each_meal},
            {"name": "Vegetarian", "dishes": {"tagged": ["vegetarian"]}, **each_meal},
            {"name": "Oven", "of": {"equipment": "oven"}, "per": "day", "at_most": 6},
            {"name": "Salt", "of": {"ingredient": "salt"}, "per": "day", "at_most": 6.5},
            {"name": "Beef", "of": {"ingredient": "beef"}, "per": "cycle", "at_most": 5 * days},
        ],
        "spacings": [
            {"name": "Fish apart", "dishes": {"tagged": ["fish"]}, "days_apart": 3},
            {"name": "No repeats", "each_dish": True, "days_apart": 10},
        ],
        "pins": [{"dish": f"main {65 + week}", "day": 7 * week + 3} for week in range(4)],
    }


def no_repeats(days, dishes, days_apart):
    return {
        "days": days,
        "meals": [{"name": "lunch", "courses": ["main"]}],
        "dishes": {f"main {number}": {"courses": ["main"]} for number in range(dishes)},
        "spacings": [{"name": "No repeats", "each_dish": True, "days_apart": days_apart}],
    }


def without(plan, dish):
    return {**plan, "dishes": {name: each for name, each in plan["dishes"].items() if name != dish}}


def pinned(plan, dish, day):
    return {**plan, "pins": plan["pins"] + [{"dish": dish, "day": day}]}


def with_nuts(plan, dish):
    changed = copy.deepcopy(plan)
    changed["dishes"][dish]["allergens"] = ["nut"]
    return changed
