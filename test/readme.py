#!/usr/bin/env python3
"""Runs each command that README.md shows after a "$", and compares the output that's under it."""
import os
import re
import shlex
import subprocess
import textwrap

PROJECT = os.path.join(os.path.dirname(__file__), "..")
PROGRAM = shlex.quote(os.path.abspath(os.environ["PROGRAM"]))

with open(os.path.join(PROJECT, "README.md"), encoding="utf-8") as file:
    examples = re.findall(r"^    \$ (.*)\n((?:\n*    .*\n)*)", file.read(), re.MULTILINE)

assert examples
for command, shown in examples:
    printed = subprocess.check_output(
        command.replace("tmp/main", PROGRAM), shell=True, cwd=PROJECT, encoding="utf-8"
    )
    assert printed == textwrap.dedent(shown), (command, printed)
