#!/usr/bin/env python3
"""Compares tracing each coat with 200 corners to boxing it, and tries one huge outline."""
import math

from common import SAMPLE_COLORS, paint_book, save_like_pages, timed_recolor

PAGES, ACROSS, DOWN = 4, 6, 8


def seconds_for(lines):
    report, seconds = timed_recolor(SAMPLE_COLORS + "\n".join(lines), "out")
    assert " 0 pixels changed" not in report
    return seconds


def shaky_ring(x, y, radius, count):
    spokes = [(radius - 5 * (i % 2), math.tau * i / count) for i in range(count)]
    return " ".join("%d,%d" % (x + reach * math.cos(angle), y + reach * math.sin(angle))
                    for reach, angle in spokes)


tile = paint_book.scan(paint_book.paint_book()[0])
save_like_pages([row * ACROSS for row in tile] * DOWN, PAGES)

coats = [(200 + column * paint_book.WIDTH, 220 + row * paint_book.HEIGHT)
         for column in range(ACROSS) for row in range(DOWN)]
boxes = [f"box * {x - 95} {y - 95} 190 190" for x, y in coats]
outlines = [f"outline * {shaky_ring(x, y, 95, 200)}" for x, y in coats]
boxed, traced = map(min, zip(*((seconds_for(boxes), seconds_for(outlines)) for _ in range(3))))
print(f"boxing took {boxed:.2f} s of processor time, and tracing {traced:.2f} s")
assert traced <= 2 * boxed

huge = seconds_for([f"outline * {shaky_ring(1440, 1600, 1400, 100_000)}"]) / PAGES
assert huge < 6, f"a page took {huge:.1f} s of processor time"
