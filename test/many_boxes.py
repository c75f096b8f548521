#!/usr/bin/env python3
"""Pastes the whole report of a polka-dot endpaper back into the recipe, which makes 40,000 boxes."""
import os

from common import paint_book, recolor

DOTS_ACROSS, COLORS = 200, "old #c0302a\nnew #e8b820\n"

red, paper = bytes(paint_book.RED), bytes(paint_book.PAPER)
tile = [red * 6 + paper * 10] * 6 + [paper * 16] * 10
os.mkdir("scans")
paint_book.save("scans/dots.png", [row * DOTS_ACROSS for row in tile] * DOTS_ACROSS)
missed = [line for line in recolor(COLORS, "out").splitlines() if "missed?" in line]
assert len(missed) == DOTS_ACROSS ** 2

start = os.times().children_user
report = recolor(COLORS + "\n".join(missed), "out")
seconds = os.times().children_user - start
assert report.endswith(f"dots.png: {36 * len(missed):,} pixels changed\n")
assert seconds < 6, f"it took {seconds:.1f} s of processor time"
