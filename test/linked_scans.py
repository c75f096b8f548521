#!/usr/bin/env python3
"""Checks that no link lets a scan be overwritten."""
import os
from pathlib import Path

from common import paint_book, recolor

RECIPE = "old #c0302a\nnew gold\nbox * 0 0 8 8\n"

os.mkdir("scans")
for name in ["p.png", "q.png"]:
    paint_book.save(f"scans/{name}", [bytes(paint_book.RED) * 8] * 8)
original = Path("scans/q.png").read_bytes()

# OUT is a link to SCANS.
os.symlink("scans", "alias")
recolor(RECIPE, "alias", exit_code=2)

# A page in OUT is a link to its scan.
os.mkdir("linked")
os.symlink("../scans/q.png", "linked/q.png")
recolor(RECIPE, "linked", exit_code=1)

# The same, by a hard link and then a symbolic one, in an OUT that has SCANS inside it.
os.link("scans/q.png", "q.png")
recolor(RECIPE, ".")
os.remove("q.png")
os.symlink("scans/q.png", "q.png")
recolor(RECIPE, ".", exit_code=1)

# A scan is a link to a file that's in OUT.
os.mkdir("scans/final")
os.rename("scans/q.png", "scans/final/q.png")
os.symlink("final/q.png", "scans/q.png")
recolor(RECIPE, "scans/final", exit_code=1)
assert Path("scans/q.png").read_bytes() == original
