#!/usr/bin/env python3
"""Runs README.md's commands in order, and compares what they print with what it shows."""
import os
import re
import subprocess

TOP = os.path.join(os.path.dirname(os.path.abspath(__file__)), "..")

with open(os.path.join(TOP, "README.md"), encoding="utf-8") as file:
    readme = file.read()


def blocks(language):
    return re.findall(rf"^```{language}\n(.*?)^```", readme, re.S | re.M)


os.mkdir("tmp")
os.symlink(os.environ["PROGRAM"], "tmp/menus")
os.symlink(os.path.join(TOP, "demo"), "demo")
[plan] = blocks("json")
with open("tmp/week.json", "w") as file:
    file.write(plan)

examples = re.split(r"^\$ ", "".join(blocks("console")), flags=re.M)[1:]
assert examples
for example in examples:
    command, shown = example.split("\n", 1)
    done = subprocess.run(command, shell=True, capture_output=True, text=True, timeout=150)
    assert done.stderr + done.stdout == shown, done
