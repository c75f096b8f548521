#!/usr/bin/env python3
"""Times a page with 40,000 boxes, as when a polka-dot endpaper's whole report is pasted back."""
import os
import random

from common import paint_book, timed_recolor

DOTS_ACROSS, SPACING = 200, 16
SIDE, COLORS = DOTS_ACROSS * SPACING, "old #c0302a\nnew #e8b820\n"


def recolor_quickly(box_lines, *options):
    report, seconds = timed_recolor(COLORS + "\n".join(box_lines), "out", *options)
    assert seconds < 6, f"it took {seconds:.1f} s of processor time"
    return report


red, paper = bytes(paint_book.RED), bytes(paint_book.PAPER)
tile = [red * 6 + paper * (SPACING - 6)] * 6 + [paper * SPACING] * (SPACING - 6)
os.mkdir("scans")
paint_book.save("scans/dots.png", [row * DOTS_ACROSS for row in tile] * DOTS_ACROSS)
missed = [line for line in recolor_quickly([]).splitlines() if "missed?" in line]
assert len(missed) == DOTS_ACROSS ** 2

recolor_quickly([], "--marks", "marks")

# As many boxes that are in no order, and overlap.
rng = random.Random(1)
for max_width, max_height in [(1, 1), (12, 12), (SIDE, 12)]:
    recolor_quickly(f"box dots.png {rng.randrange(SIDE)} {rng.randrange(SIDE)} "
                    f"{rng.randint(1, max_width)} {rng.randint(1, max_height)}" for _ in missed)

assert recolor_quickly(missed).endswith(f"dots.png: {36 * len(missed):,} pixels changed\n")

# One column of dots has 100,000 frames, each of which only a few rows need to know about.
paint_book.save("scans/dots.png", tile * 100_000)
assert recolor_quickly([], "--marks", "marks").count("missed?") == 100_000
