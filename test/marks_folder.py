#!/usr/bin/env python3
"""Checks that no FOLDER for `--marks`, and no link in one, costs a scan, a page or another file."""
import os
from pathlib import Path

from common import MAGENTA, paint_book, read_pixels, recolor

RECIPE = "old #c0302a\nnew gold\nbox p.png 0 0 4 8\n"
RED, PAPER = bytes(paint_book.RED), bytes(paint_book.PAPER)

os.mkdir("scans")
paint_book.save("scans/p.png", [RED * 8 + PAPER * 8] * 8)
scan = Path("scans/p.png").read_bytes()

# Not even root can make a file in the last one, on a system that has it.
os.symlink("scans", "to-scans")
os.symlink("out", "to-out")
for folder in ["to-scans", "to-out", "scans/../out", "/proc"]:
    assert recolor(RECIPE, "out", "--marks", folder, exit_code=2) == ""
    assert os.listdir("out") == [] and os.listdir("scans") == ["p.png"]

report = recolor(RECIPE, "out", "--marks", "checks/first try")
assert os.listdir("checks/first try") == ["p.png"]
page = Path("out/p.png").read_bytes()

Path("notes.txt").write_text("hood\n")
for target in ["scans/p.png", "out/p.png", "notes.txt"]:
    for link, exit_code in [(os.symlink, 1), (os.link, 0)]:
        link(target, "p.png")
        assert recolor(RECIPE, "out", "--marks", ".", exit_code=exit_code) == report
        assert exit_code == 1 or read_pixels("p.png")[8, 0] == MAGENTA
        os.remove("p.png")
        assert Path("scans/p.png").read_bytes() == scan and Path("out/p.png").read_bytes() == page
        assert Path("notes.txt").read_text() == "hood\n"
