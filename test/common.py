"""What the scripts share. None of it is the program's code, so that one slip can't fool both."""
import os
import re
import struct
import subprocess
import sys
import zlib
from pathlib import Path

DEMO = Path(__file__).resolve().parent.parent / "demo"
sys.path.insert(0, str(DEMO))
import paint_book

MAGENTA = (255, 0, 255)
SAMPLE_RECIPE = (DEMO / "yellow-coat.txt").read_text()

# The sample's dabs without its boxes, for a script that has shapes of its own. Some are picked from
# page-1.png, so that has to begin with the sample's first page.
SAMPLE_COLORS = re.sub(r"(?m)^box .*\n", "", SAMPLE_RECIPE)


def recolor(recipe, *arguments, exit_code=0):
    """Runs the built program on the folder `scans`, and returns what it prints."""
    Path("recipe.txt").write_text(recipe)
    command = [os.environ["PROGRAM"], "recipe.txt", "scans", *arguments]
    run = subprocess.run(command, capture_output=True, text=True)
    assert run.returncode == exit_code, run
    return run.stdout


def timed_recolor(recipe, *arguments):
    """Also returns the seconds of processor time that the run took."""
    start = os.times().children_user
    report = recolor(recipe, *arguments)
    return report, os.times().children_user - start


def save_like_pages(rows, count):
    """Makes the folder `scans`, with this many pages that are all the same."""
    os.mkdir("scans")
    paint_book.save("scans/page-1.png", rows)
    for number in range(2, count + 1):
        os.link("scans/page-1.png", f"scans/page-{number}.png")


def framed_places(report, name, width, height):
    """Returns each (x, y) that's in the frame of a patch that the report lists for this page."""
    places = set()
    for words in re.findall(rf"box {re.escape(name)} (\d+) (\d+) (\d+) (\d+)", report):
        left, top, across, down = map(int, words)
        places.update((x, y) for y in range(max(top - 4, 0), min(top + down + 4, height))
                      for x in range(max(left - 4, 0), min(left + across + 4, width))
                      if not (left <= x < left + across and top <= y < top + down))
    return places


def compressed_pixels(path):
    """Checks a PNG file's chunks, and returns its zlib stream."""
    file, at, compressed = Path(path).read_bytes(), 8, b""
    while at < len(file):
        size, name = struct.unpack_from(">I4s", file, at)
        body = file[at + 8:at + 8 + size]
        assert struct.unpack_from(">I", file, at + 8 + size) == (zlib.crc32(name + body),)
        compressed += body if name == b"IDAT" else b""
        at += size + 12
    return compressed


def read_pixels(path):
    """Reads an RGB file whose rows have no filter or Paeth's, as a dictionary by (x, y).

    Of a 16-bit file, it returns each level's high byte.
    """
    width, height, depth, _, is_interlaced = struct.unpack_from(
        ">IIBB2xB", Path(path).read_bytes(), 16)
    stored, pixels = iter(zlib.decompress(compressed_pixels(path))), {}
    zeros = (0,) * (3 * depth // 8)
    for left, top, across, down in passes(is_interlaced):
        for y in range(top, height, down) if left < width else []:
            is_paeth = {0: False, 4: True}[next(stored)]
            for x in range(left, width, across):
                near = [pixels.get(at, zeros)
                        for at in ((x - across, y), (x, y - down), (x - across, y - down))]
                guesses = map(paeth, *near) if is_paeth else zeros
                pixels[x, y] = tuple((next(stored) + guess) % 256 for guess in guesses)
    return {at: samples[::depth // 8] for at, samples in pixels.items()}


def paeth(left, above, corner):
    to_left, to_above = abs(above - corner), abs(left - corner)
    to_corner = abs(left + above - 2 * corner)
    if to_left <= to_above and to_left <= to_corner:
        return left
    return above if to_above <= to_corner else corner


def passes(is_interlaced):
    """Each pass of a file has a first column and row, and its steps across and down."""
    return [(0, 0, 8, 8), (4, 0, 8, 8), (0, 4, 4, 8), (2, 0, 4, 4), (0, 2, 2, 4), (1, 0, 2, 2),
            (0, 1, 1, 2)] if is_interlaced else [(0, 0, 1, 1)]
