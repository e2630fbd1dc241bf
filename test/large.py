#!/usr/bin/env python3
"""Runs the built program on large random designs, and checks the spec's rules on what it saves."""
import json
import os
import random
import subprocess

from scatter import WHOLE_CANVAS, scattered_layer, thumbnail


def make_design(count, seed, blend_share):
    rng = random.Random(seed)
    layers = [{"id": "0", "kind": "image", "bounds": WHOLE_CANVAS}]
    for index in range(1, count):
        layers.append({
            **scattered_layer(rng, str(index), priorities=10),
            "visible": rng.random() < 0.95,
            "blend": rng.choice(["multiply", "screen"]) if rng.random() < blend_share else "normal",
        })
    return thumbnail(layers)


def overlap(first, second):
    a, b = first["bounds"], second["bounds"]
    return (a["x"] < b["x"] + b["width"] and b["x"] < a["x"] + a["width"]
            and a["y"] < b["y"] + b["height"] and b["y"] < a["y"] + a["height"])


def check(count, limit, blend_share, *more_options):
    design = make_design(count, count, blend_share)
    with open("design.json", "w") as file:
        json.dump(design, file)
    options = ["--max-layers", str(limit), "--blend", "multiply", "--out", "handoff.json", *more_options]
    subprocess.run([os.environ["PROGRAM"], "design.json", *options], check=True, stdout=subprocess.DEVNULL)
    with open("handoff.json") as file:
        handoff = json.load(file)

    renders = {render["id"]: render["layers"] for render in handoff["renders"]}
    outputs = [renders.get(layer["id"], [layer["id"]]) for layer in handoff["document"]["layers"]]
    visible = [layer for layer in design["layers"] if layer.get("visible", True)]
    assert 1 < len(outputs) <= limit
    assert sorted(sum(outputs, [])) == sorted(layer["id"] for layer in visible)

    places = {name: (place, at) for place, output in enumerate(outputs) for at, name in enumerate(output)}
    for index, upper in enumerate(visible):
        for lower in visible[:index]:
            if overlap(upper, lower):
                assert places[lower["id"]] < places[upper["id"]]
                assert upper.get("blend") != "screen" or places[lower["id"]][0] == places[upper["id"]][0]
    return handoff


def check_text_first(count, limit, blend_share):
    plain, lifted = check(count, limit, blend_share), check(count, limit, blend_share, "--text-first")
    before, after = plain["document"]["layers"], lifted["document"]["layers"]
    assert after != before and lifted["renders"] == plain["renders"]
    assert sorted(after, key=lambda layer: layer["id"]) == sorted(before, key=lambda layer: layer["id"])
    assert [layer for layer in after if layer["kind"] != "text"] == [layer for layer in before if layer["kind"] != "text"]


if __name__ == "__main__":
    check(count=80, limit=12, blend_share=0.1)
    check_text_first(count=500, limit=50, blend_share=0.01)
    check(count=3000, limit=12, blend_share=0.002)
    check_text_first(count=1000, limit=1000, blend_share=0)
