"""Times a run of the built program, on a machine that may be busy.

A run is timed once, by the processor, which leaves out its waits for a core. But when a virtual
machine's host is busy, the same work can briefly take six times the processor time. So the script
shares the run's core, and keeps timing a small job of its own there. A run is let off only what the
machine is seen to cost it, at the moment that it does.
"""
import functools
import mmap
import os
import resource
import subprocess
import time

from program import command_line


def time_small_job():
    """Like the program, it both computes and takes new memory."""
    start = time.thread_time()
    sum(range(20_000))
    with mmap.mmap(-1, 1 << 17, mmap.MAP_PRIVATE) as memory:
        memory.write(bytes(len(memory)))
    return time.thread_time() - start


@functools.cache
def settle_on_one_core():
    """Keeps this script and its later runs on one core, and returns the small job's quickest time."""
    os.sched_setaffinity(0, {max(os.sched_getaffinity(0))})
    return min(time_small_job() for _ in range(2000))


def seconds_used_by(process):
    with open(f"/proc/{process.pid}/stat") as file:
        user, system = file.read().rpartition(")")[2].split()[11:13]
    return (int(user) + int(system)) / os.sysconf("SC_CLK_TCK")


def seconds_lost_by(process, quick_job_seconds):
    """Waits for a run to end, and returns the processor time that a slow machine added to it."""
    lost, used, deadline = 0, 0, time.monotonic() + 150
    while process.poll() is None and time.monotonic() < deadline:
        time.sleep(0.02)
        before, used = used, seconds_used_by(process)

        # A run that seems to go on for far longer than that sleep was stalled, and so was this
        # script. The job takes up to twice its quickest time even on an idle machine.
        pace = min(1, 2 * quick_job_seconds / time_small_job())
        lost += used - before - pace * min(used - before, 0.06)
    process.kill()
    return lost


def seconds_so_far():
    usage = resource.getrusage(resource.RUSAGE_CHILDREN)
    return usage.ru_utime + usage.ru_stime


def timed_run(*arguments):
    """Returns the exit code, standard error, and the seconds that were the run's own doing."""
    quick_job_seconds = settle_on_one_core()
    before = seconds_so_far()
    with open("stderr.txt", "w+") as stderr:
        command = command_line(*arguments)
        with subprocess.Popen(command, stdout=subprocess.DEVNULL, stderr=stderr) as process:
            lost = seconds_lost_by(process, quick_job_seconds)
        stderr.seek(0)
        return process.returncode, stderr.read(), seconds_so_far() - before - lost


def expect_under(seconds, allowed, *case):
    assert seconds < allowed, f"{case} took {seconds:.2f} s, and is allowed {allowed:.2f} s"
