"""Makes the scattered layers that the scripts in test/ and slow/ build their designs from."""
WHOLE_CANVAS = {"x": 0, "y": 0, "width": 1280, "height": 720}


def scattered_layer(rng, name, priorities, largest=400):
    """Returns a plain layer somewhere on the thumbnail. It's under `largest` wide, and under half that high."""
    return {
        "id": name,
        "kind": rng.choice(["text", "image", "shape"]),
        "bounds": {"x": rng.randrange(1200), "y": rng.randrange(700),
                   "width": rng.randrange(10, largest), "height": rng.randrange(10, largest // 2)},
        "priority": rng.randrange(priorities),
    }


def thumbnail(layers):
    return {"canvas": {"width": 1280, "height": 720}, "layers": layers}
