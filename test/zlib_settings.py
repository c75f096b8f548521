#!/usr/bin/env python3
"""Recolors one page as zlib packs it with each of its settings, and has zlib read it back."""
import os
import zlib
from pathlib import Path

from common import SAMPLE_COLORS, compressed_pixels, paint_book, recolor

# Each is a level, the bits of the window, a memory level and a strategy.
SETTINGS = [(0, 15, 8, 0), (1, 15, 1, 0), (9, 15, 9, 0), (6, 9, 4, 0)] + [
    (6, 15, 8, strategy)
    for strategy in (zlib.Z_FILTERED, zlib.Z_HUFFMAN_ONLY, zlib.Z_RLE, zlib.Z_FIXED)]
TOP, BOTTOM = 160, 200

# Each row is stored as its differences from the left.
lines = [b"\1" + bytes((level - left) % 256 for level, left in zip(row, bytes(3) + row))
         for row in paint_book.scan(paint_book.paint_book()[0])]
recipe = SAMPLE_COLORS
os.mkdir("scans")
for number, (level, *others) in enumerate(SETTINGS, 1):
    packer = zlib.compressobj(level, zlib.DEFLATED, *others)
    packed = packer.compress(b"".join(lines)) + packer.flush()
    file = paint_book.png_file(paint_book.WIDTH, paint_book.HEIGHT, packed)
    Path(f"scans/page-{number}.png").write_bytes(file)
    recipe += f"box page-{number}.png 0 {TOP} 999 {BOTTOM - TOP}\n"

assert " 0 pixels changed" not in recolor(recipe, "out")
unpacked = set()
for name in os.listdir("scans"):
    before, after = compressed_pixels(f"scans/{name}"), compressed_pixels(f"out/{name}")
    unpacked.add(zlib.decompress(after))

    # Its top and bottom were copied, so it wasn't left to the slow reader. The very end may
    # differ, as the last block is no longer flagged as the last.
    assert before[2:1000] in after and before[-3000:-2000] in after, name

[stored] = unpacked
assert stored.startswith(b"".join(lines[:TOP])) and stored.endswith(b"".join(lines[BOTTOM + 1:]))
