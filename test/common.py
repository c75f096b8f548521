"""What the scripts share."""
import os
import subprocess
import sys
from pathlib import Path

DEMO = Path(__file__).resolve().parent.parent / "demo"
sys.path.insert(0, str(DEMO))
import paint_book


def recolor(recipe, *arguments, exit_code=0):
    """Runs the built program on the folder `scans`, and returns what it prints."""
    Path("recipe.txt").write_text(recipe)
    command = [os.environ["PROGRAM"], "recipe.txt", "scans", *arguments]
    run = subprocess.run(command, capture_output=True, text=True)
    assert run.returncode == exit_code, run
    return run.stdout
