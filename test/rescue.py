#!/usr/bin/env python3
"""Rescues designs of 100 layers with 20 finishes, and follows the printed advice as an artist would."""
import json
import os
import random
import subprocess
from pathlib import Path

from scatter import WHOLE_CANVAS, scattered_layer, thumbnail

SECONDS = 20  # They take about a second at most, and this leaves room for a slow, busy machine.


def make_design(seed, content_bytes):
    """The finishes are on top and the title is near the bottom, so that nearly every place is tried."""
    rng = random.Random(seed)
    layers = [{"id": name, "kind": "image", "bounds": WHOLE_CANVAS} for name in ("photo", "title")]
    for index in range(78):
        layers.append({
            **scattered_layer(rng, f"layer-{index}", priorities=100),
            "opaque": rng.random() < 0.5,
            "content": "x" * content_bytes,
        })
    for index in range(20):
        look = rng.choice([{"kind": "adjustment"}, {"blend": "multiply"}, {"blend": "screen"}])
        layers.append({"id": f"finish-{index}", "kind": "image", "bounds": WHOLE_CANVAS, **look})
    return thumbnail(layers)


def run(*arguments):
    return subprocess.run([os.environ["PROGRAM"], *arguments, "--blend", "multiply"],
                          check=True, capture_output=True, text=True, timeout=SECONDS).stdout


def check(seed, content_bytes=0):
    design = make_design(seed, content_bytes)
    Path("design.json").write_text(json.dumps(design))
    advice, summary = run("design.json", "--rescue", "title", "--revised", "revised.json").split("\n\n", 1)
    assert summary == run("revised.json")

    layers = design["layers"]
    by_id = {layer["id"]: layer for layer in layers}
    by_id["title"]["required"] = True
    for line in advice.splitlines():
        verb, finish, beneath, sibling = line.split()
        assert (verb, beneath, sibling) == ("lower", "beneath", '"title"')
        layers.remove(by_id[json.loads(finish)])
        layers.insert(layers.index(by_id["title"]), by_id[json.loads(finish)])
    assert json.loads(Path("revised.json").read_text()) == design


if __name__ == "__main__":
    for seed in range(4):
        check(seed)
    check(seed=4, content_bytes=200_000)
