"""What the scripts share."""
import os
import struct
import subprocess
import sys
import zlib
from pathlib import Path

DEMO = Path(__file__).resolve().parent.parent / "demo"
sys.path.insert(0, str(DEMO))
import paint_book


def recolor(recipe, *arguments, exit_code=0):
    """Runs the built program on the folder `scans`, and returns what it prints."""
    Path("recipe.txt").write_text(recipe)
    command = [os.environ["PROGRAM"], "recipe.txt", "scans", *arguments]
    run = subprocess.run(command, capture_output=True, text=True)
    assert run.returncode == exit_code, run
    return run.stdout


def compressed_pixels(path):
    """Checks a PNG file's chunks, and returns its zlib stream."""
    file, at, compressed = Path(path).read_bytes(), 8, b""
    while at < len(file):
        size, name = struct.unpack_from(">I4s", file, at)
        body = file[at + 8:at + 8 + size]
        assert struct.unpack_from(">I", file, at + 8 + size) == (zlib.crc32(name + body),)
        compressed += body if name == b"IDAT" else b""
        at += size + 12
    return compressed
