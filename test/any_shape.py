#!/usr/bin/env python3
"""Checks any mix of shapes against a model that asks about each pixel, on each kind of scan.

`any_shape.py N` tries N random recipes, in place of the usual few.
"""
import math
import os
import random
import re
import sys
import zlib
from fractions import Fraction
from pathlib import Path

from common import MAGENTA, framed_places, paint_book, passes, read_pixels, recolor

RED, GOLD, BLUE = (192, 48, 42), (255, 215, 0), (40, 80, 180)
COLORS, SWAPPED = "old #c0302a\nnew gold\nspeck 0\n", {RED: GOLD, GOLD: RED}
KINDS = [(8, False), (16, False), (8, True)]  # A kind is a depth, and whether it's interlaced.


def save(name, rows, depth, is_interlaced):
    lines = [row[left::across] for left, top, across, down in passes(is_interlaced)
             for row in rows[top::down]]
    stored = b"".join(bytes([0, *(level for pixel in line for level in pixel
                                  for _ in range(depth // 8))]) for line in lines if line)
    Path("scans", name).write_bytes(paint_book.png_file(
        len(rows[0]), len(rows), zlib.compress(stored), depth=depth, is_interlaced=is_interlaced))


def covers(line, x, y):
    kind, _page, *words = line.removeprefix("spare ").split()
    x, y = x + Fraction(1, 2), y + Fraction(1, 2)
    if kind == "outline":
        corners = [map(int, word.split(",")) for word in words]
        rays = [complex(*corner) - complex(x, y) for corner in corners]
        steps = [b * a.conjugate() for a, b in zip(rays, rays[1:] + rays[:1])]
        turns = round(sum(math.atan2(step.imag, step.real) for step in steps) / math.tau)
        return turns != 0 or any(step.imag == 0 and step.real < 0 for step in steps)
    left, top, width, height = map(int, words)
    across, down = 2 * (x - left) / width - 1, 2 * (y - top) / height - 1
    return across ** 2 + down ** 2 <= 1 if kind == "oval" else max(abs(across), abs(down)) <= 1


def any_line(rng, width, height):
    """Only a shape for every page may be wholly off this one."""
    kind, page = rng.choice(["box", "oval", "outline", "outline"]), rng.choice(["p.png", "*"])
    x, y = (rng.randrange(side + 4 * (page == "*")) for side in (width, height))
    if kind == "outline":
        corners = [(x, y), (x + rng.randint(1, width), y), (x, y + rng.randint(1, height))]
        corners += [(rng.randrange(width + 5), rng.randrange(height + 5))
                    for _ in range(rng.choice([0, 2, 5, 30]))]
        corners += rng.choices(corners, k=rng.randrange(3))
        rng.shuffle(corners)
        numbers = " ".join("%d,%d" % corner for corner in corners)
    else:
        numbers = f"{x} {y} {rng.randint(1, width)} {rng.randint(1, height)}"
    return rng.choice(["", "", "spare "]) + f"{kind} {page} {numbers}"


def check_recipe(rng):
    width, height = rng.randint(1, 50), rng.randint(1, 40)
    rows = [rng.choices([RED, GOLD, BLUE], k=width) for _ in range(height)]
    lines = [any_line(rng, width, height) for _ in range(rng.randint(1, 6))]
    page = {(x, y): pixel for y, row in enumerate(rows) for x, pixel in enumerate(row)}
    painted = {at for at in page if page[at] in SWAPPED}
    traced, spared = set(), set()
    for line in lines:
        (spared if line.startswith("spare") else traced).update(
            at for at in painted if covers(line, *at))
    page.update({at: SWAPPED[page[at]] for at in traced - spared})
    count = len(traced - spared)
    heading = f"p.png: {count:,} pixel{'s' * (count != 1)} changed"
    heading += f", {len(traced & spared):,} spared" if traced & spared else ""

    reports = set()
    for kind in KINDS:
        save("p.png", rows, *kind)
        for version in [], ["--plain"]:
            reports.add(recolor(COLORS + "swap\n" + "\n".join(lines), "out", *version))
            assert read_pixels("out/p.png") == page, (kind, version, lines)
            is_copy = Path("out/p.png").read_bytes() == Path("scans/p.png").read_bytes()
            assert is_copy == (count == 0), (kind, version, lines)
            rng.shuffle(lines)
        report = recolor(COLORS + "swap\n" + "\n".join(lines), "out", "--marks", "marks")
        reports.add(report)
        frames = dict.fromkeys(framed_places(report, "p.png", width, height), MAGENTA)
        assert read_pixels("marks/p.png") == page | frames, (kind, lines)
    [report] = reports
    assert report.splitlines()[2] == heading, (report, lines)
    missed = sum(map(int, re.findall(r"missed\? (\d+)", report.replace(",", ""))))
    assert missed == len(painted - traced - spared), (report, lines)


def check_red_squares(kind):
    save("p.png", [[RED] * 8] * 8, *kind)
    save("q.png", [[RED] * 16] * 8, *kind)
    for lines, counts in [
        ("outline p.png 0,0 8,0 0,8", "36 28 0 128"),
        ("outline p.png 0,0 8,0 8,8 0,8 0,0 8,0 8,8 0,8", "64 0 128"),
        ("outline p.png 0,0 8,8 8,0 0,8", "40 24 0 128"),
        ("oval p.png 0 0 8 8", "52 12 0 128"),
        ("oval p.png 4 4 8 8", "13 51 0 128"),
        ("spare outline p.png 0,0 8,0 0,8\nbox p.png 0 0 4 8", "6 26 22 0 128"),
        ("box * 0 0 8 8\nspare box p.png 0 0 8 8", "0 64 64 64"),
        ("box * 8 0 8 8", "0 64 64 64"),
    ]:
        report = recolor(COLORS + lines, "out")
        assert re.findall(r"(\d+) (?:pixels|spared|similar)", report) == counts.split(), report
    report = recolor(COLORS + "spare oval p.png 8 0 4 4", "out", exit_code=1)
    assert "p.png" not in report and "q.png" in report


def check_marked_square(kind):
    square = range(8, 16)
    save("p.png", [[RED if x in square and y in square else (255, 255, 255) for x in range(24)]
                   for y in range(24)], *kind)
    assert "box p.png 8 8 8 8 " in recolor(COLORS, "out", "--marks", "marks")
    assert Path("out/p.png").read_bytes() == Path("scans/p.png").read_bytes()
    page = read_pixels("out/p.png")
    frame = {at: MAGENTA for at in page if 4 <= min(at) and max(at) <= 19 and page[at] != RED}
    assert len(frame) == 192 and read_pixels("marks/p.png") == page | frame


os.makedirs("scans", exist_ok=True)
for seed in range(int(sys.argv[1]) if sys.argv[1:] else 60):
    check_recipe(random.Random(seed))
for kind in KINDS:
    check_red_squares(kind)
    check_marked_square(kind)
