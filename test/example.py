"""Runs the built program on the example's messages, for the scripts beside this one."""
import os
import re
import subprocess
import sys

TOP = os.path.join(os.path.dirname(os.path.abspath(__file__)), "..")
EXAMPLES = os.path.join(TOP, "examples")
SEARCH = os.path.join(EXAMPLES, "search.fbs")


def samples(count, left_out=()):
    command = [sys.executable, os.path.join(EXAMPLES, "samples.py"), str(count), *left_out]
    return subprocess.check_output(command)


def report(stream, dropped=(), layout=SEARCH):
    options = [f"--drop={field}" for field in dropped]
    command = [os.environ["PROGRAM"], layout, *options]
    return subprocess.check_output(command, input=stream).decode()


def fields_in(stream):
    fields = set(re.findall(r"─ (\w+\.\w+)", report(stream)))
    assert len(fields) == 11, fields
    return fields


def total_and_payload(line):
    total, _, payload = line.replace(",", "").split()[:3]
    return int(total), int(payload)


def size(stream):
    """Returns the bytes and the payload in the report's first row."""
    return total_and_payload(report(stream).splitlines()[3])


def freed(stream, dropped, layout=SEARCH):
    """Returns the bytes and the payload that dropping all these fields is said to free."""
    return total_and_payload(report(stream, dropped, layout).splitlines()[-1])
