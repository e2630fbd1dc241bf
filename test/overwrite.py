#!/usr/bin/env python3
"""However the design comes in and whatever --out or --revised calls it, it's kept. Any other file is replaced."""
import itertools
import json
import os
import subprocess
from pathlib import Path

DESIGN = """{"canvas": {"width": 9, "height": 9}, "layers": [
    {"id": "title", "kind": "text", "bounds": {"x": 0, "y": 0, "width": 9, "height": 9}}]}"""
NAMES = ["design", "./design", "symbolic-link", "hard-link"]
READERS = ['"$PROGRAM" {}', '"$PROGRAM" - < {}', '"$PROGRAM" /dev/stdin < {}',
           'cat {} | "$PROGRAM" -', 'cat {} | "$PROGRAM" /dev/stdin']
WRITERS = {"--out": "document", "--rescue title --revised": "layers"}  # Each has a field of what it saves.


def run(command, out):
    return subprocess.run(f"{command} {out}", shell=True, capture_output=True, timeout=60).returncode


if __name__ == "__main__":
    Path("design").write_text(DESIGN)
    os.symlink("design", "symbolic-link")
    os.link("design", "hard-link")
    for reader, name, (option, field) in itertools.product(READERS, NAMES, WRITERS.items()):
        command = f"{reader.format(name)} {option}"
        for out in NAMES:
            assert run(command, out) == 2 and Path(out).read_text() == DESIGN, f"{command} {out}"

        Path("other").write_text(DESIGN.replace("9", "8"))
        assert run(command, "other") == 0
        assert field in json.loads(Path("other").read_text()) and "8" not in Path("other").read_text()
