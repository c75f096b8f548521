#!/usr/bin/env python3
"""Checks every pixel of awkward scans' pages and marked copies, with none of the program's code.

Both versions read and write through the same code, so comparing them can't show a slip there.
`any_scan.py N` tries N random scans, in place of the usual few.
"""
import os
import random
import re
import sys
import zlib
from pathlib import Path

from common import MAGENTA, compressed_pixels, framed_places, paeth, paint_book, recolor

RED, YELLOW, LIPS = b"\xc0\x30\x2a", b"\xe8\xb8\x20", b"\xc8\x46\x50"
COLORS = f"old #{RED.hex()}\nnew #{YELLOW.hex()}\nprotect #{LIPS.hex()}\nswap\nspeck 0\n"
SWAPPED = {RED: YELLOW, YELLOW: RED}

# A band is packed whole, in pieces, or a row at a time, and the widest scan is read whole. In a
# narrow one, the window of the compression spans many bands.
SIZES = [(1, 1), (1, 20_000), (17, 3000), (1500, 49), (4200, 34), (1 << 17, 3), ((1 << 17) + 1, 1)]

GUESSES = [lambda *_: 0, lambda left, *_: left, lambda _, above, __: above,
           lambda left, above, _: (left + above) // 2, paeth]


def stored_line(code, rows, y):
    samples, margin = b"".join(rows[y]), bytes(len(rows[y][0]))
    above = b"".join(rows[y - 1]) if y > 0 else bytes(len(samples))
    guesses = map(GUESSES[code], margin + samples, above, margin + above)
    return bytes([code, *((level - guess) % 256 for level, guess in zip(samples, guesses))])


def any_rows(rng, width, height):
    """Paint on grainy blue. Rows repeat, so that the compression refers to ones that get edited."""
    alphas = rng.choice([[b""], [b"\xff", b"\xff", b"\x01", b"\0"]])
    blues = [bytes([rng.randrange(40, 46), rng.randrange(80, 86), rng.randrange(180, 186)])
             for _ in range(rng.choice([1, 20, 200]))]
    pixels = [color + alpha for color in [RED, YELLOW, LIPS] + blues for alpha in alphas]
    period = rng.choice([1, 3, height, 1 + 30_000 // (len(pixels[0]) * width + 1)])
    rows = [rng.choices(pixels, k=width) for _ in range(min(period, height))]
    return [rows[y % period] for y in range(height)]


def any_file(rng, rows, lines):
    packer = zlib.compressobj(rng.randrange(7), zlib.DEFLATED, rng.choice([9, 15, 15]),
                              rng.randint(1, 9), rng.choice([0, 0, 0, 1, 2, 3, 4]))
    stored, stream, at = b"".join(lines), b"", 0
    while at < len(stored):
        end = at + rng.randrange(1 << rng.randrange(19))
        stream += packer.compress(stored[at:end])
        stream += packer.flush(rng.choice([zlib.Z_BLOCK, zlib.Z_PARTIAL_FLUSH, zlib.Z_SYNC_FLUSH]))
        at = end
    stream += packer.flush()

    cuts = [0, *sorted(rng.choices(range(len(stream) + 1), k=rng.randrange(9))), len(stream)]
    pieces = [stream[start:end] for start, end in zip(cuts, cuts[1:])]
    return paint_book.png_file(len(rows[0]), len(rows), *pieces, has_alpha=len(rows[0][0]) == 4)


def any_box(rng, width, height):
    return (rng.randrange(width), rng.randrange(height), rng.randint(1, width),
            rng.randint(1, rng.choice([1, 20, height])))


def is_in(boxes, x, y):
    return any(left <= x < left + width and top <= y < top + height
               for left, top, width, height in boxes)


def recolored(rows, boxes):
    """Returns the new rows, the number of changes, and the places of the missed pixels."""
    page, changed_count, missed = [list(row) for row in rows], 0, []
    for y, row in enumerate(rows):
        for x, pixel in enumerate(row):
            if pixel[:3] not in SWAPPED or pixel[3:] == b"\0":
                continue
            if is_in(boxes, x, y):
                page[y][x] = SWAPPED[pixel[:3]] + pixel[3:]
                changed_count += 1
            else:
                missed.append((x, y))
    return page, changed_count, missed


def check_report(report, changed_count, missed):
    assert f"page.png: {changed_count:,} pixel" in report
    pattern = r"box page.png (\d+) (\d+) (\d+) (\d+)  // missed\? (\d+)"
    patches = [list(map(int, found)) for found in re.findall(pattern, report.replace(",", ""))]
    assert sum(count for *_, count in patches) == len(missed)
    covered = {(x, y) for left, top, width, height, _ in patches
               for y in range(top, top + height) for x in range(left, left + width)}
    assert covered.issuperset(missed)


def check_pixels(path, scan, rows):
    written = Path(path).read_bytes()
    assert written[:33] == scan[:33] and written[-12:] == scan[-12:]

    # Whichever filter a row was given, only one line of bytes stands for the right pixels.
    unpacker, size = zlib.decompressobj(), 1 + len(b"".join(rows[0]))
    stored = unpacker.decompress(compressed_pixels(path))
    assert unpacker.eof and not unpacker.unused_data and len(stored) == len(rows) * size
    for y in range(len(rows)):
        line = stored[y * size:(y + 1) * size]
        assert line == stored_line(line[0], rows, y), f"row {y} of {path} is wrong"


def check_scan(rng, width, height):
    rows, codes = any_rows(rng, width, height), rng.sample(range(5), rng.choice([1, 1, 4, 5]))
    lines = [stored_line(rng.choice(codes), rows, y) for y in range(height)]
    scan = any_file(rng, rows, lines)
    Path("scans/page.png").write_bytes(scan)

    boxes = [any_box(rng, width, height) for _ in range(rng.randint(1, 4))]
    recipe = COLORS + "".join("box page.png %d %d %d %d\n" % box for box in boxes)
    page, changed_count, missed = recolored(rows, boxes)
    check_report(recolor(recipe, "out"), changed_count, missed)
    assert (Path("out/page.png").read_bytes() == scan) == (changed_count == 0)
    check_pixels("out/page.png", scan, page)

    # The paint is all over the scan, so it takes spared stripes to part it into several patches.
    stripes = [(rng.randrange(width), 0, 16, height), (0, rng.randrange(height), width, 16)]
    recipe += "".join("spare box page.png %d %d %d %d\n" % stripe for stripe in stripes)
    report = recolor(recipe, "out", "--marks", "marks")
    marked = [[rows[y][x] if is_in(stripes, x, y) else page[y][x] for x in range(width)]
              for y in range(height)]
    for x, y in framed_places(report, "page.png", width, height):
        marked[y][x] = bytes([*MAGENTA, 255])[:len(rows[y][x])]
    check_pixels("marks/page.png", scan, marked)


os.makedirs("scans", exist_ok=True)
for seed in range(len(SIZES) + (int(sys.argv[1]) if sys.argv[1:] else 40)):
    rng = random.Random(seed)
    size = SIZES[seed] if seed < len(SIZES) else (rng.randint(1, 400), rng.randint(1, 500))
    try:
        check_scan(rng, *size)
    except Exception as error:
        raise AssertionError(f"scan {seed}, of {size[0]} by {size[1]} pixels") from error
