#!/usr/bin/env python3
"""Recolors a 32-page book at the size of 300 dpi scans."""
import os
import random
import time

from common import SAMPLE_COLORS, paint_book, recolor, save_like_pages

PAGES, ACROSS, DOWN = 32, 6, 8

# The page is tiled from the sample. Each tile gets its own noise, so that it compresses like a scan.
rng = random.Random(1)
noises = [bytes(level ^ rng.getrandbits(2) for level in range(256)) for _ in range(ACROSS)]
tile = paint_book.scan(paint_book.paint_book()[0])
save_like_pages([b"".join(map(row.translate, noises)) for row in tile] * DOWN, PAGES)

recipe = SAMPLE_COLORS
for number in range(1, PAGES + 1):
    for column in range(ACROSS):
        recipe += f"box page-{number}.png {column * paint_book.WIDTH + 105} 0 190 9999\n"

start = time.monotonic()
report = recolor(recipe, "out")
print(f"{PAGES} pages took {time.monotonic() - start:.1f} s")
assert len(os.listdir("out")) == PAGES and " 0 pixels changed" not in report
assert report.count("missed?") == PAGES * ACROSS * DOWN  # Each tile has an apple.
