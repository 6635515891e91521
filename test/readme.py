#!/usr/bin/env python3
"""Runs README.md's example in one shell, and compares all that it prints with what's shown there."""
import os
import pathlib
import re
import shutil
import subprocess

PROJECT = pathlib.Path(__file__).resolve().parent.parent

# A command follows a `$`, and the indented lines below it are its output.
steps = re.findall(r"^    \$ (.*)\n((?:    [^$].*\n)*)", (PROJECT / "README.md").read_text(), re.MULTILINE)
assert steps
script = "".join(f"{command}\n" for command, _ in steps)
shown = "".join(re.sub(r"^    ", "", output, flags=re.MULTILINE) for _, output in steps)

shutil.copytree(PROJECT / "example", "example")
os.mkdir("tmp")
shutil.copy(os.environ["PROGRAM"], "tmp/main")
printed = subprocess.run(["sh", "-eu", "-c", script], check=True, stdout=subprocess.PIPE, text=True).stdout
assert printed == shown, printed
