#!/usr/bin/env python3
"""Runs the comparison in README.md as it's shown."""
import os
import re
import subprocess

TOP = os.path.join(os.path.dirname(os.path.abspath(__file__)), "..")

with open(os.path.join(TOP, "README.md"), encoding="utf-8") as file:
    section = file.read().split("## Comparing with a baseline")[1]
commands, shown = re.search(r"\n\n(    .*?)\n\n```\n(.*?)```", section, re.DOTALL).groups()

os.mkdir("tmp")
os.symlink(os.environ["PROGRAM"], "tmp/wherebytes")
os.symlink(os.path.join(TOP, "examples"), "examples")
printed = subprocess.check_output(["sh", "-ec", commands]).decode()
assert printed == shown, printed
