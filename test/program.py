"""Runs the built program, and writes the files that it reads. Each script starts in an empty folder."""
import json
import os
import subprocess


def command_line(*arguments):
    return [os.environ["PROGRAM"], *map(str, arguments)]


def run(*arguments, exit_code=None, timeout=150):
    """Fails if an exit code is given, and the run ends with another."""
    done = subprocess.run(command_line(*arguments), capture_output=True, timeout=timeout)

    # Text mode would turn a CR LF inside a note into a plain line break.
    done.stdout, done.stderr = done.stdout.decode(), done.stderr.decode()
    assert exit_code in [None, done.returncode], (arguments, done.returncode, done.stderr)
    return done


def save_menu(text):
    """Returns the file's name."""
    with open("menu.csv", "w", newline="", encoding="utf-8") as file:
        file.write(text)
    return "menu.csv"


def save_plan(plan):
    """Returns the file's name."""
    with open("plan.json", "w") as file:
        json.dump(plan, file)
    return "plan.json"
