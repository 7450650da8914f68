#!/usr/bin/env python3
"""Checks what README.md says of the example's savings, by writing it again without each field."""
import os
import re
import subprocess
import sys

TOP = os.path.join(os.path.dirname(os.path.abspath(__file__)), "..")
EXAMPLES = os.path.join(TOP, "examples")
MESSAGE_COUNT = 1000


def samples(*left_out):
    command = [sys.executable, os.path.join(EXAMPLES, "samples.py"), str(MESSAGE_COUNT), *left_out]
    return subprocess.check_output(command)


def report(stream, *options):
    command = [os.environ["PROGRAM"], os.path.join(EXAMPLES, "search.fbs"), *options]
    return subprocess.check_output(command, input=stream).decode()


def total_and_payload(line):
    total, _, payload = line.replace(",", "").split()[:3]
    return int(total), int(payload)


with open(os.path.join(TOP, "README.md"), encoding="utf-8") as file:
    readme = file.read()

whole = samples()
assert report(whole, "--drop", "Hit.site", "--drop", "Results.top_site") in readme
with_pairs = report(whole, "--drop", "Hit.site/Site.icon", "--drop", "Results.top_site/Site.icon")
assert with_pairs.split("\n\n")[-1] in readme

whole_report = report(whole)
_, whole_payload = total_and_payload(whole_report.splitlines()[3])
fields = set(re.findall(r"─ (\w+\.\w+)", whole_report))
assert len(fields) == 11, fields
for field in fields:
    freed, freed_payload = total_and_payload(report(whole, "--drop", field).splitlines()[-1])
    rewritten = samples(field)
    saved = len(whole) - len(rewritten)
    row = f"| `{field}` | {freed:,} | {saved:,} | {freed / saved - 1:+.1%} |"
    assert row in readme, row
    assert abs(freed - saved) <= 16 * MESSAGE_COUNT, row

    _, payload_left = total_and_payload(report(rewritten).splitlines()[3])
    assert freed_payload == whole_payload - payload_left, (field, freed_payload, payload_left)
