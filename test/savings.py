#!/usr/bin/env python3
"""Checks the example's savings, by writing its messages again without the dropped fields."""
import sys

sys.dont_write_bytecode = True
from example import EXAMPLES, fields_in, freed, samples, size

sys.path.insert(0, EXAMPLES)
from samples import Builder


def a_saving_has_the_exact_payload_and_is_within_16_bytes_a_message():
    count = 1000
    whole = samples(count)
    _, whole_payload = size(whole)
    for field in fields_in(whole):
        estimate, freed_payload = freed(whole, [field])
        rewritten = samples(count, [field])
        saved = len(whole) - len(rewritten)
        assert abs(estimate - saved) <= 16 * count, (field, estimate, saved)

        _, payload_left = size(rewritten)
        assert freed_payload == whole_payload - payload_left, (field, freed_payload, payload_left)


def a_large_saving_is_within_2_percent():
    count = 200
    whole = samples(count)
    for fields in [["Hit.snippet"], ["Site.icon"], ["Hit.site"], ["Hit.site", "Results.top_site"]]:
        estimate, _ = freed(whole, fields)
        saved = len(whole) - len(samples(count, fields))
        assert abs(estimate - saved) < 0.02 * saved, (fields, estimate, saved)


def a_small_scalars_saving_can_be_lost_to_padding():
    with open("flags.fbs", "w") as file:
        file.write("table T { a: bool; b: bool; c: bool; } table R { all: [T]; } root_type R;")

    def message(left_out):
        out, flag = Builder(left_out), (b"\1", 1)
        tables = [out.table("T", a=flag, b=flag, c=flag) for _ in range(1000)]
        return out.finish(out.table("R", all=out.vector(tables)))

    whole = message([])
    for field, saved in [("T.a", 8), ("T.b", 8), ("T.c", 16)]:
        assert freed(whole, [field], "flags.fbs") == (1000, 1000), field
        assert len(whole) - len(message([field])) == saved, field


a_saving_has_the_exact_payload_and_is_within_16_bytes_a_message()
a_large_saving_is_within_2_percent()
a_small_scalars_saving_can_be_lost_to_padding()
