#!/usr/bin/env python3
"""Runs the built program on a hospital's cycle: 280 dishes and 12 slots a day.

It also times how soon a solve or a revision stops, on that and on other cycles of up to 1,000 days.
Each case writes the files that it reads.
"""
from plans import hospital, long_demo, no_repeats, pinned, without
from program import run, save_menu, save_plan
from timing import expect_under, timed_run


def solve(plan, exit_code=0):
    return run("solve", save_plan(plan), "--csv", "--time-limit", "120s", exit_code=exit_code)


def seconds_to_run(exit_code, *arguments):
    code, stderr, seconds = timed_run(*arguments)
    assert code == exit_code, (arguments, code, stderr)
    assert stderr.startswith("Time ran out") == (exit_code == 3), stderr
    return seconds


def expect_on_time(plan, limit_ms, exit_code, command="solve", arguments=()):
    # The limit starts once the plan has been read, so that's timed apart. Allowing as much again
    # covers freeing the solver's memory, on a slow machine too.
    file = save_plan(plan)
    reading = seconds_to_run(0, "allergens", file)
    seconds = seconds_to_run(exit_code, command, file, *arguments, "--time-limit", f"{limit_ms}ms")
    expect_under(seconds, limit_ms / 1000 + 2 * reading + 0.2, command, plan["days"], limit_ms)


def a_hospital_is_solved_and_revised():
    for days in [28, 364]:
        menu = solve(hospital(days)).stdout
        assert len(menu.splitlines()) == 1 + 12 * days
        plan = save_plan(hospital(days))
        run("check", plan, save_menu(menu), exit_code=0)
        assert len(run("allergens", plan, exit_code=0).stdout.splitlines()) == 1 + 280

        # A dish is withdrawn, and only a small part of the menu has to change.
        plan = save_plan(without(hospital(days), "main 40"))
        options = ["--csv", "--time-limit", "10s"]
        revised = run("revise", plan, save_menu(menu), *options, exit_code=0).stdout
        assert len(set(revised.splitlines()) - set(menu.splitlines())) < 12 * days / 20
        run("check", plan, save_menu(revised), exit_code=0)


def a_hospital_gets_its_clash():
    # Four weeks need fish 8 times, and at 4 days apart there's room for 7.
    plan = hospital(28)
    plan["spacings"][0]["days_apart"] = 4
    assert solve(plan, exit_code=1).stderr.splitlines()[1:] == ["- Fish weekly", "- Fish apart"]


def a_solve_stops_while_it_sets_up():
    for limit_ms in [20, 100]:
        expect_on_time(hospital(364), limit_ms, 3)
    for limit_ms in [20, 300, 1000]:
        expect_on_time(hospital(994), limit_ms, 3)
        expect_on_time(no_repeats(days=1000, dishes=200, days_apart=300), limit_ms, 3)

    # Listing this one's caps takes long, and so does making their matrix. If either didn't ask
    # whether to stop, the run would be late.
    for limit_ms in [20, 750, 1500]:
        expect_on_time(no_repeats(days=1000, dishes=400, days_apart=500), limit_ms, 3)


def a_revision_stops_while_it_sets_up():
    # A year's menu covers only part of this cycle.
    menu = save_menu(solve(hospital(364)).stdout)
    for limit_ms in [20, 300, 1000]:
        expect_on_time(hospital(994), limit_ms, 3, "revise", [menu, "--keep", "1-300"])


def a_menu_is_given_if_time_runs_out_while_it_is_improved():
    expect_on_time(long_demo(10), 5000, 0)


def a_solve_stops_while_it_counts():
    # Fifty dishes, twice each, can't fill a year. Most of the time goes on the count that proves it,
    # so on any machine one of these limits runs out during that count.
    plan = save_plan(no_repeats(days=364, dishes=50, days_apart=180))

    def refutes_in(limit_ms):
        code, _, seconds = timed_run("solve", plan, "--time-limit", f"{limit_ms}ms")
        assert code in [1, 3], (limit_ms, code)
        expect_under(seconds, limit_ms / 1000 + 0.3, "refuting", limit_ms)
        return code == 1

    assert any(refutes_in(250 << doublings) for doublings in range(8))


def too_many_days_are_refused_at_once():
    for days in [1001, 1_000_000_000]:
        plan = save_plan(no_repeats(days, dishes=1, days_apart=1))
        code, stderr, seconds = timed_run("solve", plan)
        assert code == 2 and "at most 1,000" in stderr, (code, stderr)
        expect_under(seconds, 1, "refusing", days)


def a_clash_with_a_kept_day_is_narrowed_in_time():
    for days in [84, 182]:
        solved = solve(hospital(days)).stdout
        assert not {"2,lunch,main,main 1", "2,supper,main,main 1"} & set(solved.splitlines())
        plan, menu = save_plan(pinned(hospital(days), "main 1", 2)), save_menu(solved)
        for kept in ["1-28", "2"]:
            code, stderr, seconds = timed_run("revise", plan, menu, "--keep", kept)
            named = stderr.splitlines()[1:]
            assert (code, named) == (1, ["- main 1 is pinned to day 2", "- Day 2 is kept"]), stderr
            expect_under(seconds, 10, "naming a kept day", days, kept)


a_hospital_is_solved_and_revised()
a_hospital_gets_its_clash()
a_solve_stops_while_it_sets_up()
a_revision_stops_while_it_sets_up()
a_menu_is_given_if_time_runs_out_while_it_is_improved()
a_solve_stops_while_it_counts()
too_many_days_are_refused_at_once()
a_clash_with_a_kept_day_is_narrowed_in_time()
