#!/usr/bin/env python3
"""Runs the built program on long streams, on the largest message, and on the deepest routes."""
import os
import random
import struct
import subprocess
import sys

EXAMPLES = os.path.join(os.path.dirname(os.path.abspath(__file__)), "..", "examples")
sys.path.insert(0, EXAMPLES)
sys.dont_write_bytecode = True
import samples

SEARCH = os.path.join(EXAMPLES, "search.fbs")


def peak_memory(pid):
    """In KB, so far. The figure from wait4 starts at this script's own size, which hides a leak."""
    with open(f"/proc/{pid}/status") as status:
        return next(int(line.split()[1]) for line in status if line.startswith("VmHWM:"))


def output_and_peak(layout, pieces, *options):
    command = [os.environ["PROGRAM"], layout, *options]
    child = subprocess.Popen(command, stdin=subprocess.PIPE, stdout=subprocess.PIPE)
    for piece in pieces:
        child.stdin.write(piece)
    child.stdin.flush()
    peak = peak_memory(child.pid)
    child.stdin.close()
    output = child.stdout.read().decode()
    assert child.wait() == 0, child.returncode
    return output, peak


def run(layout, pieces, *options):
    """Returns the first number of each line by its indented label, and the peak memory in KB."""
    output, peak = output_and_peak(layout, pieces, *options)
    tables = output.split("\n\n")[1:]
    rows = {}
    for heading, *lines in map(str.splitlines, tables):
        label_column = len(heading.removesuffix("  by dropping")) + 2
        rows.update((line[label_column:], int(line.split()[0].replace(",", ""))) for line in lines)
    return rows, peak


def compare(layout, baseline_pieces, message):
    """Returns the figures in each line of own bytes by its name, and the peak memory in KB."""
    with open("now.bin", "wb") as file:
        file.write(message)
    output, peak = output_and_peak(layout, baseline_pieces, "now.bin", "--baseline", "-")
    lines = [line.split(maxsplit=7) for line in output.split("\n\n")[2].splitlines()[1:]]
    return {name: " ".join(figures) for *figures, name in lines}, peak


def stream():
    rng = random.Random(1)
    return b"".join(samples.results(rng, []) for _ in range(200))


def layout_file(name, text):
    with open(name, "w") as file:
        file.write(text)
    return name


def a_longer_stream_needs_no_more_memory():
    some = stream()
    _, short_peak = run(SEARCH, [some])
    rows, long_peak = run(SEARCH, [some] * 500)
    assert rows["Results"] == 500 * len(some) and rows["(unreachable)"] == 0, rows
    assert long_peak < short_peak + 2000, (short_peak, long_peak)


def a_longer_stream_needs_no_more_memory_with_pairs():
    some = stream()
    options = ["--drop=Hit.site/Site.icon", "--drop=Results.top_site/Site.icon"]
    short_rows, short_peak = run(SEARCH, [some], *options)
    long_rows, long_peak = run(SEARCH, [some] * 500, *options)
    assert long_rows["(all of these)"] == 500 * short_rows["(all of these)"] > 0, long_rows
    assert long_peak < short_peak + 2000, (short_peak, long_peak)


def a_longer_baseline_needs_no_more_memory():
    some = stream()
    short_lines, short_peak = compare(SEARCH, [some], some)
    long_lines, long_peak = compare(SEARCH, [some] * 500, some)
    assert long_lines == short_lines, long_lines
    assert long_peak < short_peak + 2000, (short_peak, long_peak)


def the_largest_message():
    layout = layout_file("blob.fbs", "table Blob { data: [ubyte]; } root_type Blob;")
    size = 2**31 - 1
    length = size - 24
    head = struct.pack("<II4HiII", size, 12, 6, 8, 4, 0, 8, 4, length)
    megabyte = bytes(1 << 20)
    pieces = [head] + [megabyte] * (length >> 20) + [bytes(length % (1 << 20))]
    rows, _ = run(layout, pieces)
    assert rows == {"Blob": size + 4, "└─ Blob.data": length + 8, "(unreachable)": 0}, rows

    lines, _ = compare(layout, pieces, struct.pack("<II4HiII", 24, 12, 6, 8, 4, 0, 8, 4, 0))
    expected = f"{length + 8:,}.0 8.0 -{length:,}.0 0.0 -{length:,}.0 1.00 1.00"
    assert lines["Blob.data"] == expected, lines


def a_chain_of_a_million_tables():
    """Each leads to the next twice, and to a string and a vtable that they all share."""
    text = "table Node { left: Node; right: Node; name: string; } root_type Node;"
    count = 1_000_000
    end = 28 + 16 * count
    nodes = [struct.pack("<i3I", at - 8, 12, 8, end + 4 - (at + 12)) for at in range(28, end, 16)]
    head = struct.pack("<II5H2x2H4x", end + 8, 24, 10, 16, 4, 8, 12, 4, 4)
    tail = struct.pack("<iI4s", end - 20, 1, b"x")
    rows, _ = run(layout_file("chain.fbs", text), [head, *nodes, tail], "--drop", "Node.left")
    assert rows["Node"] + rows["(unreachable)"] == end + 12, rows
    assert rows["Node.left"] == 4 * count and len(rows) == 13, rows

    # Both fields hold every table but the root, so it takes both pairs to free their names.
    pairs = ["Node.left/Node.name", "Node.right/Node.name"]
    rows, _ = run("chain.fbs", [head, *nodes, tail], *[f"--drop={pair}" for pair in pairs])
    assert [rows[pair] for pair in pairs] == [0, 0], rows
    assert rows["(all of these)"] == 4 * (count - 1), rows


LADDER = "table Node { kids: [Node]; others: [Node]; } root_type Node;"


def ladder(fields):
    """Each vector has two tables, which share the next vector by field 0 or field 1."""
    end = 32 + 28 * len(fields)
    head = struct.pack("<II8HiI", end, 20, 8, 8, 4, 0, 8, 8, 0, 4, 16, 4)
    to_vtables = [at + 4 - 8 * field for at, field in zip(range(32, end, 28), fields)]
    rungs = [struct.pack("<7I", 2, 8, 12, back, 12, back + 8, 4) for back in to_vtables]
    return b"".join([head, *rungs, bytes(4)])


def a_stream_of_ever_new_routes_needs_no_more_memory():
    layout, rng = layout_file("ladder.fbs", LADDER), random.Random(1)
    messages = [ladder(rng.choices([0, 1], k=30)) for _ in range(20_000)]
    short_rows, short_peak = run(layout, messages[:1000])
    long_rows, long_peak = run(layout, messages)
    assert max(map(len, long_rows)) == max(map(len, short_rows)), "the tree got deeper"
    assert long_peak < short_peak + 2000, (short_peak, long_peak)


def a_stream_that_adds_no_rows_needs_no_more_memory():
    """As in a syntax tree, any of many kinds of table may hold any other."""
    kinds, rng = [f"T{kind}" for kind in range(250)], random.Random(1)
    tables = "".join(f"table {kind} {{ left: Any; right: Any; }}" for kind in kinds)
    layout = layout_file("syntax.fbs", f"union Any {{ {','.join(kinds)} }} {tables} root_type T0;")

    def node():
        entries = rng.choice([(8, 4, 0, 0), (0, 0, 8, 4)])
        return struct.pack("<6HiIB3x", 12, 12, *entries, 12, 20, 1 + rng.randrange(len(kinds)))

    def chain():
        body = b"".join(node() for _ in range(30)) + struct.pack("<2H8xi", 12, 4, 12)
        return struct.pack("<II", len(body) + 4, 16) + body

    messages = [chain() for _ in range(10_000)]
    short_rows, short_peak = run(layout, messages[:500])
    long_rows, long_peak = run(layout, messages)
    assert len(long_rows) == len(short_rows) == 2 * len(kinds) + 2
    assert long_peak < short_peak + 2000, (short_peak, long_peak)


def a_chain_of_shared_vectors():
    count = 500_000
    message = ladder([0] * count)
    rows, _ = run(layout_file("ladder.fbs", LADDER), [message])
    assert rows == {
        "Node": len(message) - 8,
        "├─ (shared [Node], via Node.kids)": 28 * (count - 1) + 4,
        "│  ├─ (shared [Node], via Node.kids)": 20 * (count - 2) + 4,
        "│  └─ Node.kids": 8 * (count - 1),
        "├─ Node.kids": 32,
        "└─ (shared vtables)": 8,
        "(unreachable)": 8,  # The vtable for the other field.
    }, rows

    lines, _ = compare("ladder.fbs", [ladder([0])], message)
    assert lines["Node.kids"].endswith(" 3.00 1,000,001.00"), lines
    assert lines["(shared [Node], via Node.kids)"].endswith(" 1.00 500,000.00"), lines


def messages_nested_a_million_deep():
    """Each vector ends 4 bytes before the one around it, and both fields lead to it."""
    vector = '[ubyte] (nested_flatbuffer: "Box")'
    text = f"table Box {{ left: {vector}; right: {vector}; }} root_type Box;"
    count = 1_000_000
    heads = [struct.pack("<II4HiII", 32 * n, 12, 8, 12, 4, 8, 8, 8, 4) for n in range(count, 0, -1)]
    pieces = [*heads, bytes(4), b"junk" * count]
    rows, _ = run(layout_file("box.fbs", text), pieces, "--drop=Box.left", "--drop=Box.right")
    assert rows == {
        "Box": 28 * count + 4,
        "├─ (shared nested Box)": 28 * (count - 1) + 4,
        "│  ├─ (shared nested Box)": 20 * (count - 2) + 4,
        "│  │  └─ (shared [ubyte])": 4,  # The innermost vector is empty.
        "│  ├─ Box.left": 4 * (count - 1),
        "│  └─ Box.right": 4 * (count - 1),
        "├─ Box.left": 4,
        "└─ Box.right": 4,
        "(unreachable)": 4 * count,
        "Box.left": 4 * count,
        "Box.right": 4 * count,
        "(all of these)": 28 * count + 4 - 20 + 4 * (count - 1),  # All but the outermost junk.
    }, rows

    # Without `left`, only `right` holds the second Box, which then loses its own `right`.
    rows, _ = run("box.fbs", pieces, "--drop=Box.left", "--drop=Box.right/Box.right")
    assert rows["Box.right/Box.right"] == 0, rows
    assert rows["(all of these)"] == 28 * count + 4 - 2 * 20 - 4 + 4 * (count - 2), rows


def a_chain_of_thousands_of_schemas():
    """Each names the Meta at the chain's far end, though LAYOUT has a nearer one."""
    count = 3000
    names = [layout_file("s0.fbs", "table Meta { n: int; }")]
    for n in range(1, count):
        text = f'include "s{n - 1}.fbs"; namespace A; table T{n} {{ meta: Meta; }}'
        names.append(layout_file(f"s{n}.fbs", text))
    layout = layout_file("top.fbs", f"namespace A; table Meta {{}} root_type T{count - 1};")
    message = struct.pack("<II4HiIiI", 28, 12, 6, 8, 4, 0, 8, 4, 16, 7)
    rows, _ = run(layout, [message], *[f"--include={name}" for name in names])
    assert rows["│  └─ Meta.n"] == 4 and rows["(unreachable)"] == 0, rows


def the_widest_tables():
    """Each has 7 zeros after most of its fields. Two fields start together, so all are checked."""
    flags, count = 8000, 100
    fields = "".join(f"f{n}: bool;" for n in range(flags))
    text = f"table T {{ {fields} id: long; twin: long; next: T; }} root_type T;"
    size = 16 + 8 * flags
    entries = [*range(16, size, 8), 8, 8]
    vtables = [struct.pack(f"<{flags + 6}H", 2 * flags + 10, 0, *entries, n, 0) for n in (4, 0)]
    start = 8 + 2 * len(vtables[0])
    to_vtables = [start + size * n - 8 for n in range(count)]
    to_vtables[-1] -= len(vtables[0])
    values = struct.pack("<Q", 1) * (flags + 1)
    tables = [struct.pack("<iI", back, size - 4) + values for back in to_vtables]
    head = struct.pack("<II", start + size * count - 4, start - 4)
    rows, _ = run(layout_file("wide.fbs", text), [head, *vtables, *tables])
    labels = ["├─ T.f1", "├─ (overlapping parts)", "│  └─ (overlapping parts)"]
    found = [rows[label] for label in labels]
    assert found == [8 * count, 8, 8 * (count - 1)], found


a_longer_stream_needs_no_more_memory()
a_longer_stream_needs_no_more_memory_with_pairs()
a_longer_baseline_needs_no_more_memory()
the_largest_message()
a_chain_of_a_million_tables()
a_chain_of_shared_vectors()
messages_nested_a_million_deep()
a_stream_of_ever_new_routes_needs_no_more_memory()
a_stream_that_adds_no_rows_needs_no_more_memory()
a_chain_of_thousands_of_schemas()
the_widest_tables()
