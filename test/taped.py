#!/usr/bin/env python3
"""Plans random grids of photos that are joined by multiplied tape. Each has to take only seconds."""
import json
import os
import random
import subprocess

SECONDS = 20  # They take a second or two at most, and this leaves room for a slow, busy machine.


def layer(name, x, y, width, height, **more):
    return {"id": name, "kind": "image", "bounds": {"x": x, "y": y, "width": width, "height": height}, **more}


def grid_layers(rng):
    rows, columns = rng.randint(3, 14), rng.randint(2, 10)
    width, height = 1000 // columns, 600 // rows
    ranks, caption_share, tape_share = rng.choice([1, 3, 100]), rng.choice([0, 0.2, 1]), rng.choice([1, 1, 0.7])
    seams = rng.sample([(0, height // 2), (width // 2, 0), (0, 0)], rng.randint(1, 2))

    # Each title lies over the left panel and under the right one, so tape mustn't join those two.
    titles = [layer(f"title{at}", 50, 660 + 20 * at, 1100, 20, kind="text", priority=rng.choice([100, 101]))
              for at in range(rng.randint(1, 3))]
    panels = [layer("left", 0, 0, 100, 720), *titles, layer("right", 100 + width * columns, 0, 100, 720)]

    photos, captions, tapes = [], [], []
    for row in range(rows):
        for column in range(columns + 1):
            x, y = 100 + column * width, 50 + row * height
            if column < columns:
                photos.append(layer(f"photo{row}-{column}", x, y, width, height, priority=rng.randrange(ranks)))
                if rng.random() < caption_share:
                    captions.append(layer(f"caption{row}-{column}", x + rng.choice([0, 15]), y + height // 2,
                                          width - 30, 10, kind="text", priority=5 + rng.randrange(ranks)))
            for across, down in seams:
                if rng.random() < tape_share:
                    tapes.append(layer(f"tape{len(tapes)}", x + across - 6, y + down - 6, 12, 12, blend="multiply"))

    if rng.random() < 0.3:
        rng.shuffle(tapes)
    return panels + photos + rng.choice([captions + tapes, tapes + captions])


def taped_grid(seed):
    rng = random.Random(seed)
    while True:
        layers = grid_layers(rng)
        if 80 <= len(layers) <= 150:
            return {"canvas": {"width": 1280, "height": 720}, "layers": layers}


def run(design):
    return subprocess.run([os.environ["PROGRAM"], "-", "--blend", "multiply"], input=json.dumps(design),
                          capture_output=True, text=True, timeout=SECONDS)


if __name__ == "__main__":
    for seed in range(50):
        assert run(taped_grid(seed)).stdout.startswith("Fitted "), seed
