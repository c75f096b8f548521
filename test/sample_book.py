#!/usr/bin/env python3
"""Recolors the sample book, and checks the rules on pages that another PNG reader has decoded."""
import math
import os
import re
import statistics
from pathlib import Path

from common import DEMO, MAGENTA, SAMPLE_RECIPE, paint_book, read_pixels, recolor


def printed_colors(report, label):
    words = re.search(f"^{label}: (.*)", report, re.M)[1].split()
    return [tuple(bytes.fromhex(word[1:])) for word in words]


os.mkdir("scans")
for number, page in enumerate(paint_book.paint_book(), 1):
    paint_book.save(f"scans/page-{number}.png", paint_book.scan(page))

recipe = SAMPLE_RECIPE
report = recolor(recipe, "out")
before, after = read_pixels("scans/page-1.png"), read_pixels("out/page-1.png")
dabs, [lips] = printed_colors(report, "old"), printed_colors(report, "protected")
for (x, y), color in before.items():
    is_boxed = 105 <= x < 295 and 130 <= y < 310
    is_protected = all(math.dist(color, lips) < math.dist(color, dab) for dab in dabs)
    if not is_boxed or is_protected or math.dist(color, paint_book.INK) < 9:
        assert after[x, y] == color, (x, y)

# The hem is yellow from its light side to its shadow, and has the same streaks and grain.
hem = [(x, y) for y in range(270, 295) for x in range(152, 250)]
for red, green, blue in (after[at] for at in hem):
    assert 0.6 < (green - blue) / (red - blue) < 0.9, (red, green, blue)
grain = [[sum(page[x + 1, y]) - sum(page[x, y]) for x, y in hem] for page in (before, after)]
shading = [[sum(page[at]) for at in hem] for page in (before, after)]
assert statistics.correlation(*grain) > 0.9 and statistics.correlation(*shading) > 0.9

# The apple and the hood are pointed out, and pasting their lines leaves nothing to point out.
missed = [line for line in report.splitlines() if "missed?" in line]
assert [line.split("//")[0].strip() for line in missed] == [
    "box page-1.png 360 304 40 40", "box page-2.png 80 80 72 56"]
assert "similar" not in recolor(recipe + "\n".join(missed), "out")

# Each gets a frame in its marked copy, and the pages and the report stay the same.
assert recolor(recipe, "same", "--marks", "marks") == report
recolor(recipe, "out")
for name, frame_size in [("page-1.png", 704), ("page-2.png", 1088)]:
    assert Path("same", name).read_bytes() == Path("out", name).read_bytes()
    page, marked = read_pixels(f"out/{name}"), read_pixels(f"marks/{name}")
    assert [marked[at] for at in page if marked[at] != page[at]] == [MAGENTA] * frame_size

# Sparing the lips saves them with no protected color, and sparing the apple dismisses it.
spares = "spare oval page-1.png 186 132 28 16\nspare box page-1.png 360 304 40 40"
report = recolor(re.sub("(?m)^protect .*", spares, recipe), "out")
assert "\npage-1.png: 15,485 pixels changed, 164 spared\npage-2.png: " in report
mouth = [(x, y) for x in range(190, 210) for y in range(135, 145)]
after = read_pixels("out/page-1.png")
assert all(after[at] == before[at] for at in mouth)

# The traced coat is README.md's second example.
report = recolor((DEMO / "traced-coat.txt").read_text(), "out")
assert report.splitlines()[2:] == [
    "page-1.png: 15,301 pixels changed, 5 spared", "page-2.png: 17,451 pixels changed, 9 spared"]
