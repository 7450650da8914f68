"""Writes made-up messages for search.fbs: python3 samples.py [options] COUNT [TABLE.FIELD...]

The fields that are named are left out, which shows what dropping them really saves.
"""
import argparse
import random
import struct
import sys


class Builder:
    """Writes a FlatBuffer back to front, as the usual libraries do. A position counts from the end."""

    def __init__(self, left_out):
        self.pieces, self.size, self.vtables, self.left_out = [], 0, {}, left_out

    def put(self, data, alignment=4):
        padding = -(self.size + len(data)) % alignment
        self.pieces.append(data + bytes(padding))
        self.size += len(data) + padding
        return self.size

    def put_offsets(self, before, targets, after=b"", alignment=4):
        size = len(before) + 4 * len(targets) + len(after)
        first = self.size + size + -(self.size + size) % alignment - len(before)
        offsets = [struct.pack("<I", first - 4 * i - target) for i, target in enumerate(targets)]
        return self.put(before + b"".join(offsets) + after, alignment)

    def blob(self, data):
        return self.put(struct.pack("<I", len(data)) + data)

    def string(self, text):
        return self.put(struct.pack("<I", len(text)) + text.encode() + b"\0")

    def vector(self, targets):
        return self.put_offsets(struct.pack("<I", len(targets)), targets)

    def table(self, name, **fields):
        """A field is inline bytes with their alignment, or a function that writes its target."""
        kept = [(i, v) for i, (k, v) in enumerate(fields.items()) if f"{name}.{k}" not in self.left_out]
        kept = [(i, v() if callable(v) else v) for i, v in kept]
        end = self.size
        slots = {i: self.put(*v) if isinstance(v, tuple) else self.put_offsets(b"", [v]) for i, v in kept}
        start = self.put(b"") + 4  # A table is aligned to 4, even after one-byte fields.
        entries = [start - slots.get(i, start) for i in range(max(slots, default=-1) + 1)]
        vtable = struct.pack(f"<{len(entries) + 2}H", 2 * len(entries) + 4, start - end, *entries)
        is_new = vtable not in self.vtables
        position = self.vtables.setdefault(vtable, start + len(vtable))
        self.put(struct.pack("<i", position - start))
        if is_new:
            self.put(vtable, 2)
        return start

    def finish(self, root):
        self.put_offsets(bytes(4), [root], b"SRCH", 8)
        return struct.pack("<I", self.size - 4) + b"".join(reversed(self.pieces))[4:]


def results(rng, left_out, hit_count=10, smallest_icon=150):
    out, written = Builder(left_out), {}

    def once(key, write):
        if key not in written:
            written[key] = write()
        return written[key]

    def site(n):
        size = smallest_icon + 40 * n
        host, icon = lambda: out.string(f"site{n}.example"), lambda: out.blob(b"i" * size)
        return once(n, lambda: out.table("Site", host=host, icon=icon))

    def hit(title, snippet, language, site_number):
        return out.table(
            "Hit",
            id=(struct.pack("<Q", 1), 8),
            score=(struct.pack("<fB3x", 0.5, 1), 4),
            title=lambda: out.string("t" * title),
            snippet=lambda: out.string("s" * snippet),
            language=lambda: once(language, lambda: out.string(language)),
            site=lambda: site(site_number),
        )

    def between(low, high):
        return low + int(rng.random() * (high - low))

    hits = [
        (between(20, 70), between(80, 240), "en" if between(0, 9) else "de", between(0, 8))
        for _ in range(hit_count)
    ]
    query = "q" * between(5, 30)
    root = out.table(
        "Results",
        query=lambda: out.string(query),
        hits=lambda: out.vector([hit(*values) for values in hits]),
        top_site=lambda: site(hits[0][3]),
    )
    return out.finish(root)


if __name__ == "__main__":
    parser = argparse.ArgumentParser()
    parser.add_argument("count", type=int)
    parser.add_argument("left_out", nargs="*", metavar="TABLE.FIELD")
    parser.add_argument("--hits", type=int, default=10, help="how many hits a message has")
    parser.add_argument("--icon", type=int, default=150, help="the smallest icon's size in bytes")
    options, rng = parser.parse_args(), random.Random(1)
    for _ in range(options.count):
        sys.stdout.buffer.write(results(rng, options.left_out, options.hits, options.icon))
