"""Paints a two-page sample book: python3 demo/paint_book.py FOLDER"""
import math
import os
import random
import struct
import sys
import zlib

WIDTH, HEIGHT = 480, 400
PAPER, INK, SKIN = (250, 243, 225), (36, 30, 30), (240, 200, 170)
RED, LIPS, BLUE = (192, 48, 42), (208, 84, 96), (48, 88, 176)
SKY, GRASS, BROWN = (186, 214, 230), (134, 172, 104), (104, 72, 40)


def oval(cx, cy, rx, ry):
    """A shape is its bounds, and a function for the distance outside its edge."""
    def distance(x, y):
        return (math.hypot((x - cx) / rx, (y - cy) / ry) - 1) * min(rx, ry)
    return (cx - rx, cy - ry, cx + rx, cy + ry), distance


def polygon(*corners):
    """The corners go clockwise around a convex shape."""
    edges = list(zip(corners, corners[1:] + corners[:1]))
    def distance(x, y):
        return max(((x - ax) * (by - ay) - (y - ay) * (bx - ax)) / math.hypot(bx - ax, by - ay)
                   for (ax, ay), (bx, by) in edges)
    xs, ys = zip(*corners)
    return (min(xs), min(ys), max(xs), max(ys)), distance


def mix(under, over, share):
    share = min(max(share, 0), 1)
    return [a + (b - a) * share for a, b in zip(under, over)]


def paint(page, shape, color, shadow=0.0, inked=True):
    """Fills a shape with streaky paint that darkens to the right, and outlines it."""
    (left, top, right, bottom), distance = shape
    for y in range(max(top - 4, 0), min(bottom + 4, HEIGHT)):
        for x in range(max(left - 4, 0), min(right + 4, WIDTH)):
            outside = distance(x + math.sin(y / 9), y + math.sin(x / 11))
            streak = math.sin(x * 0.9 + 3 * math.sin(y / 31)) * math.sin(x / 5 + y / 23)
            stroke = mix(color, PAPER, 0.14 * streak)
            stroke = mix(stroke, (8, 6, 14), shadow * ((x - left) / (right - left)) ** 3)
            page[y][x] = mix(page[y][x], stroke, 0.5 - outside)
            if inked:
                page[y][x] = mix(page[y][x], INK, 1.5 - abs(outside))


def meadow():
    page = [[PAPER] * WIDTH for _ in range(HEIGHT)]
    paint(page, oval(240, 130, 225, 110), SKY, inked=False)
    paint(page, oval(240, 330, 225, 55), GRASS, 0.2, inked=False)
    return page


def paint_heroine(page, x):
    for side in (-1, 1):
        paint(page, oval(x + 20 * side, 315, 8, 30), SKIN)
        paint(page, oval(x + 25 * side, 345, 19, 13), BLUE, 0.4)
        paint(page, oval(x + 78 * side, 228, 10, 10), SKIN)
    paint(page, polygon((x - 26, 152), (x - 15, 185), (x - 66, 229), (x - 84, 214)), RED, 0.3)
    paint(page, polygon((x + 26, 152), (x + 84, 214), (x + 66, 229), (x + 15, 185)), RED, 0.4)
    paint(page, polygon((x - 26, 150), (x + 26, 150), (x + 62, 300), (x - 62, 300)), RED, 0.7)
    for y in (185, 220, 255):
        paint(page, oval(x, y, 6, 6), PAPER)
    paint(page, oval(x, 108, 46, 44), BROWN, 0.4)
    paint(page, oval(x, 122, 34, 34), SKIN)
    paint(page, oval(x, 140, 9, 4), LIPS, inked=False)
    for side in (-1, 1):
        paint(page, oval(x + 13 * side, 118, 2, 3), INK)


def paint_book():
    first, second = meadow(), meadow()
    paint_heroine(first, 200)
    paint(first, oval(380, 325, 18, 17), RED, 0.5)  # An apple, which should stay red.
    paint_heroine(second, 300)
    paint(second, polygon((90, 90), (125, 80), (150, 120), (85, 135)), RED, 0.4)  # Her lost hood.
    return first, second


def png_file(width, height, *pieces, depth=8, has_alpha=False, is_interlaced=False):
    """Makes an RGB or RGBA file from the zlib stream of its rows, with a chunk for each piece."""
    header = struct.pack(">IIBB2xB", width, height, depth, 6 if has_alpha else 2, is_interlaced)
    chunks = [b"IHDR" + header, *(b"IDAT" + piece for piece in pieces), b"IEND"]
    return b"\x89PNG\r\n\x1a\n" + b"".join(
        struct.pack(">I", len(chunk) - 4) + chunk + struct.pack(">I", zlib.crc32(chunk))
        for chunk in chunks)


def scan(page):
    """Returns the page's rows of samples, with the paper's grain and a scanner's noise."""
    noise = random.Random(1).gauss
    def samples(pixel):
        grain = noise(0, 3)
        return [min(max(round(level + grain + noise(0, 1)), 0), 255) for level in pixel]
    return [bytes(level for pixel in row for level in samples(pixel)) for row in page]


def save(path, rows):
    packed = zlib.compress(b"".join(b"\0" + row for row in rows), 1)
    with open(path, "wb") as file:
        file.write(png_file(len(rows[0]) // 3, len(rows), packed))


if __name__ == "__main__":
    os.makedirs(sys.argv[1], exist_ok=True)
    for number, page in enumerate(paint_book(), 1):
        save(f"{sys.argv[1]}/page-{number}.png", scan(page))
