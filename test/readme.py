#!/usr/bin/env python3
"""Checks that README.md shows what the built program prints."""
import os
import re
import subprocess
import sys

sys.dont_write_bytecode = True
from example import EXAMPLES, TOP, fields_in, freed, samples

with open(os.path.join(TOP, "README.md"), encoding="utf-8") as file:
    README = file.read()


def the_examples_run_as_shown():
    """An example is some indented commands, and then what they print in a fenced block."""
    os.mkdir("tmp")
    os.symlink(os.environ["PROGRAM"], "tmp/wherebytes")
    os.symlink(EXAMPLES, "examples")
    examples = re.findall(r"((?:^    [^\n]*\n)+)\n```\n(.*?)```", README, re.DOTALL | re.MULTILINE)
    assert len(examples) == README.count("```") // 2 >= 3, examples
    for commands, shown in examples:
        printed = subprocess.check_output(["sh", "-ec", commands]).decode()
        assert printed == shown, printed


def the_table_of_savings_has_every_field():
    whole = samples(1000)
    for field in fields_in(whole):
        estimate, _ = freed(whole, [field])
        saved = len(whole) - len(samples(1000, [field]))
        row = f"| `{field}` | {estimate:,} | {saved:,} | {estimate / saved - 1:+.1%} |"
        assert row in README, row


the_examples_run_as_shown()
the_table_of_savings_has_every_field()
