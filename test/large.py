#!/usr/bin/env python3
"""Runs the built program on a hospital's cycle: 280 dishes and 12 slots a day.

It also times how soon a solve or a revision stops, on that and on other cycles of up to 1,000 days.
"""
import mmap
import os
import resource
import subprocess
import time

from plans import hospital, long_demo, no_repeats
from program import command_line, run, save_menu, save_plan


def solve(expected_code, plan, time_limit="120s"):
    save_plan(plan)
    return run("solve", "plan.json", "--csv", "--time-limit", time_limit, exit_code=expected_code)


for days in [28, 364]:
    menu = solve(0, hospital(days)).stdout
    assert len(menu.splitlines()) == 1 + 12 * days
    save_menu(menu)
    run("check", "plan.json", "menu.csv", exit_code=0)
    assert len(run("allergens", "plan.json", exit_code=0).stdout.splitlines()) == 1 + 280

    # A dish is withdrawn, and only a small part of the menu has to change.
    plan = hospital(days)
    del plan["dishes"]["main 40"]
    save_plan(plan)
    revised = run("revise", "plan.json", "menu.csv", "--csv", "--time-limit", "10s", exit_code=0).stdout
    assert len(set(revised.splitlines()) - set(menu.splitlines())) < 12 * days / 20
    save_menu(revised)
    run("check", "plan.json", "menu.csv", exit_code=0)

# Four weeks need fish 8 times, and at 4 days apart there's room for 7.
plan = hospital(28)
plan["spacings"][0]["days_apart"] = 4
assert solve(1, plan).stderr.splitlines()[1:] == ["- Fish weekly", "- Fish apart"]


# Each run below is timed once, and fails if it's late. It's timed by the processor, which leaves out
# its waits for a core. But when a virtual machine's host is busy, the same work can briefly take six
# times the processor time. So this script shares the run's core, and keeps timing a small job of its
# own there. A run is let off only what the machine is seen to cost it, at the moment that it does.
os.sched_setaffinity(0, {max(os.sched_getaffinity(0))})


def time_small_job():
    """Like the program, it both computes and takes new memory."""
    start = time.thread_time()
    sum(range(20_000))
    with mmap.mmap(-1, 1 << 17, mmap.MAP_PRIVATE) as memory:
        memory.write(bytes(len(memory)))
    return time.thread_time() - start


QUICK_JOB_SECONDS = min(time_small_job() for _ in range(2000))


def seconds_used_by(process):
    with open(f"/proc/{process.pid}/stat") as file:
        user, system = file.read().rpartition(")")[2].split()[11:13]
    return (int(user) + int(system)) / os.sysconf("SC_CLK_TCK")


def seconds_lost_by(process):
    """Waits for a run to end, and returns the processor time that a slow machine added to it."""
    lost, used, deadline = 0, 0, time.monotonic() + 150
    while process.poll() is None and time.monotonic() < deadline:
        time.sleep(0.02)
        before, used = used, seconds_used_by(process)

        # A run that seems to go on for far longer than that sleep was stalled, and so was this
        # script. The job takes up to twice its quickest time even on an idle machine.
        pace = min(1, 2 * QUICK_JOB_SECONDS / time_small_job())
        lost += used - before - pace * min(used - before, 0.06)
    process.kill()
    return lost


def seconds_so_far():
    usage = resource.getrusage(resource.RUSAGE_CHILDREN)
    return usage.ru_utime + usage.ru_stime


def timed_run(*arguments):
    """Returns the exit code, standard error, and the seconds that were the run's own doing."""
    before = seconds_so_far()
    with open("stderr.txt", "w+") as stderr:
        command = command_line(*arguments)
        with subprocess.Popen(command, stdout=subprocess.DEVNULL, stderr=stderr) as process:
            lost = seconds_lost_by(process)
        stderr.seek(0)
        return process.returncode, stderr.read(), seconds_so_far() - before - lost


def expect_under(seconds, allowed, *case):
    assert seconds < allowed, f"{case} took {seconds:.2f} s, and is allowed {allowed:.2f} s"


def seconds_to_run(expected_code, *arguments):
    code, stderr, seconds = timed_run(*arguments)
    assert code == expected_code, (arguments, code, stderr)
    assert stderr.startswith("Time ran out") == (expected_code == 3), stderr
    return seconds


def expect_on_time(plan, limit_ms, expected_code, command=("solve", "plan.json")):
    save_plan(plan)

    # The limit starts once the plan has been read, so that's timed apart. Allowing as much again
    # covers freeing the solver's memory, on a slow machine too.
    reading = seconds_to_run(0, "allergens", "plan.json")
    seconds = seconds_to_run(expected_code, *command, "--time-limit", f"{limit_ms}ms")
    expect_under(seconds, limit_ms / 1000 + 2 * reading + 0.2, command[0], plan["days"], limit_ms)


def refutes_in(limit_ms):
    code, _, seconds = timed_run("solve", "plan.json", "--time-limit", f"{limit_ms}ms")
    assert code in [1, 3], (limit_ms, code)
    expect_under(seconds, limit_ms / 1000 + 0.3, "refuting", limit_ms)
    return code == 1


def expect_refused_at_once(plan):
    save_plan(plan)
    code, stderr, seconds = timed_run("solve", "plan.json")
    assert code == 2 and "at most 1,000" in stderr, (code, stderr)
    expect_under(seconds, 1, "refusing", plan["days"])


# Time runs out at various points of setting a problem up.
for limit_ms in [20, 100]:
    expect_on_time(hospital(364), limit_ms, 3)
for limit_ms in [20, 300, 1000]:
    expect_on_time(hospital(994), limit_ms, 3)
    expect_on_time(no_repeats(days=1000, dishes=200, days_apart=300), limit_ms, 3)

# Listing this one's caps takes long, and so does making their matrix. If either didn't ask whether
# to stop, the run would be late.
for limit_ms in [20, 750, 1500]:
    expect_on_time(no_repeats(days=1000, dishes=400, days_apart=500), limit_ms, 3)

# The same goes for a revision. The year's menu covers only part of this cycle.
for limit_ms in [20, 300, 1000]:
    expect_on_time(hospital(994), limit_ms, 3, ("revise", "plan.json", "menu.csv", "--keep", "1-300"))

# Time runs out while a menu is being improved, so that menu is given.
expect_on_time(long_demo(10), 5000, 0)

# Fifty dishes, twice each, can't fill a year. Most of the time goes on the count that proves it, so
# on any machine one of these limits runs out during that count.
save_plan(no_repeats(days=364, dishes=50, days_apart=180))
assert any(refutes_in(250 << doublings) for doublings in range(8))

# A slip in the days is refused before any time or memory goes on them.
for days in [1001, 1_000_000_000]:
    expect_refused_at_once(no_repeats(days, dishes=1, days_apart=1))

# A pin's clash with a kept day is narrowed down to just those two within 10 s.
for days in [84, 182]:
    plan = hospital(days)
    menu = solve(0, plan).stdout
    assert not {"2,lunch,main,main 1", "2,supper,main,main 1"} & set(menu.splitlines())
    save_menu(menu)
    plan["pins"].append({"dish": "main 1", "day": 2})
    save_plan(plan)
    for kept in ["1-28", "2"]:
        code, stderr, seconds = timed_run("revise", "plan.json", "menu.csv", "--keep", kept)
        named = stderr.splitlines()[1:]
        assert (code, named) == (1, ["- main 1 is pinned to day 2", "- Day 2 is kept"]), stderr
        expect_under(seconds, 10, "naming a kept day", days, kept)
