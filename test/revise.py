#!/usr/bin/env python3
"""Runs the built program's revise on the demo, and on a school's four weeks of 80 servings.

It prints the figures that README.md gives.
"""
import collections
import re
import time

from plans import demo, demo_rows, pinned, school, with_nuts, without
from program import run, save_menu, save_plan

Revision = collections.namedtuple("Revision", "menu new is_fewest changes seconds")


def solve(plan):
    return run("solve", save_plan(plan), "--csv").stdout


def count_new(before, after):
    return len(set(after.splitlines()) - set(before.splitlines()))


def revise(plan, menu, *options):
    """Returns a revision that check has passed, or None if there's a clash."""
    start = time.monotonic()
    done = run("revise", save_plan(plan), save_menu(menu), "--csv", *options)
    seconds = time.monotonic() - start
    if done.returncode == 1:
        assert done.stderr.startswith("No menu is possible.") and not done.stdout, done
        return None
    assert done.returncode == 0, done
    run("check", save_plan(plan), save_menu(done.stdout), exit_code=0)
    heading, *changes = done.stderr.splitlines()
    new, standing = re.fullmatch(r"New servings: (\d+)\. (.*)", heading).groups()
    assert int(new) == count_new(menu, done.stdout), done
    return Revision(done.stdout, int(new), standing == "No menu has fewer.", changes, seconds)


plan = demo()
menu = "".join(",".join(row) + "\n" for row in demo_rows())
revision = revise(without(plan, "Tuna bake"), menu)
assert revision[1:4] == (1, True, ["- day 4 lunch main: Tuna bake -> Fish fingers"]), revision
assert revise(without(plan, "Bean chili"), menu) is None
assert revise(pinned(plan, "Lasagna", 3), menu)[1:3] == (3, True)
revision = revise(pinned(plan, "Lasagna", 3), menu, "--keep", "1,6-10")
assert revision[1:3] == (3, True), revision
assert all(2 <= int(change.split()[2]) <= 5 for change in revision.changes), revision
assert revise(without(plan, "Beef tacos"), menu)[1:3] == (6, True)

for seed, days_apart in [(1, 5), (2, 7), (3, 8)]:
    plan = school(seed, days_apart)
    menu = solve(plan)

    # Each main in turn is withdrawn, is pinned to some day, or gains an allergen.
    few = []
    for number in range(26):
        dish, day = f"main {number}", 1 + number * 7 % 20
        for changed in [without(plan, dish), pinned(plan, dish, day), with_nuts(plan, dish)]:
            revision = revise(changed, menu, "--time-limit", "5s")
            if revision.new <= 4:
                assert revision.is_fewest, (seed, dish, revision)
                few.append(revision)
    assert len(few) >= 60, len(few)
    needing = collections.Counter(revision.new for revision in few)
    print(f"{sorted(needing.items())} took at most {max(each.seconds for each in few):.2f} s")

    cut = school(seed, days_apart, oven_hours=2.5)
    afresh = count_new(menu, solve(cut))
    revision = revise(cut, menu, "--time-limit", "2s")
    print(f"With less oven time, {revision.new} are new, and {afresh} are when solved afresh")
    assert 4 < revision.new < afresh / 2, (seed, revision.new, afresh)

    # A third main is dropped, so on each day any two of three dishes could stay.
    two_mains = school(seed, days_apart=5)
    three_mains = school(seed, days_apart=4)
    three_mains["meals"][0]["courses"].insert(0, "main")
    three_mains["limits"][0]["at_most"] = 6
    three_mains["limits"].pop()  # There would be too much salt.
    revision = revise(two_mains, solve(three_mains))
    assert revision.is_fewest, (seed, revision)
