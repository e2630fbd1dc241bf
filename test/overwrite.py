#!/usr/bin/env python3
"""However the design comes in and whatever --out calls it, it's kept. Any other file is replaced."""
import json
import os
import subprocess
from pathlib import Path

DESIGN = '{"canvas": {"width": 9, "height": 9}, "layers": []}'
NAMES = ["design", "./design", "symbolic-link", "hard-link"]
READERS = ['"$PROGRAM" {}', '"$PROGRAM" - < {}', '"$PROGRAM" /dev/stdin < {}',
           'cat {} | "$PROGRAM" -', 'cat {} | "$PROGRAM" /dev/stdin']


def run(command, out):
    return subprocess.run(f"{command} --out {out}", shell=True, capture_output=True, timeout=60).returncode


if __name__ == "__main__":
    Path("design").write_text(DESIGN)
    os.symlink("design", "symbolic-link")
    os.link("design", "hard-link")
    for command in [reader.format(name) for reader in READERS for name in NAMES]:
        for out in NAMES:
            assert run(command, out) == 2 and Path(out).read_text() == DESIGN, f"{command} --out {out}"

        Path("other").write_text(DESIGN.replace("9", "8"))
        assert run(command, "other") == 0 and "document" in json.loads(Path("other").read_text())
