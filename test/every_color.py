#!/usr/bin/env python3
"""Compares the real vector instructions with the plain version, on all 16,777,216 colors."""
import filecmp
import os

from common import paint_book, recolor

RECIPES = [
    "old #c0302a\nold #601b1c\nold #301414\nnew #e8b820\nprotect #d05460\nprotect black",
    "old #c0302a\nold #501412\nnew #c85a28\nnew #804020\nswap\nprotect #f0c8aa\ntolerance 44",
    "old #808082\nnew blue\nswap",
    "old #ffdfdf\nold red\nnew black\nprotect #ffdfde\ntolerance 1",
    "old #2f4f3f\nold #f8ecc0\nnew #404044\nnew #e0dcc0\nswap\ntolerance 30",
    "old #c8c0e0\nold #3c3a44\nnew #d0d0d4\nnew #404044\nswap\nprotect #c0d0e0",
]

# The second run's box ends partway through a vector, and leaves most colors to be pointed out.
BOXES = ["0 0 4096 4096", "3 0 1001 4096"]

samples = bytearray(3 << 24)
samples[0::3] = bytes(range(256)) * 65536
samples[1::3] = b"".join(bytes([green]) * 256 for green in range(256)) * 256
samples[2::3] = b"".join(bytes([blue]) * 65536 for blue in range(256))
os.mkdir("scans")
paint_book.save("scans/all.png", [samples[at:at + 3 * 4096] for at in range(0, 3 << 24, 3 * 4096)])

for colors in RECIPES:
    for box in BOXES:
        recipe = f"{colors}\nspeck 0\nbox all.png {box}"
        report = recolor(recipe, "simd")
        assert " 0 pixels changed" not in report, recipe
        assert report == recolor(recipe, "plain", "--plain"), recipe
        assert filecmp.cmp("simd/all.png", "plain/all.png", shallow=False), recipe
