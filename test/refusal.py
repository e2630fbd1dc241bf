#!/usr/bin/env python3
"""Refuses sheets of cards whose exact count of layers takes several times as long with each card."""
import json
import os
import re
import subprocess

SECONDS = 30  # They take a few seconds at most, and this leaves room for a slow, busy machine.

# Any two of the three tapes would catch a title between them, so two have to stand apart.
PIECES = [("middle", 15, 50, 70, 55),
          ("plate1", 10, 10, 35, 10), ("title1", 40, 10, 20, 10), ("trim1", 55, 10, 35, 10),
          ("plate2", 90, 55, 10, 20), ("title2", 90, 70, 10, 20), ("trim2", 90, 85, 10, 20),
          ("plate3", 0, 85, 10, 20), ("title3", 0, 70, 10, 20), ("trim3", 0, 55, 10, 20),
          ("tape1", 0, 0, 20, 60), ("tape2", 80, 0, 20, 60), ("tape3", 0, 100, 100, 20)]


def refusal(cards):
    layers = [{"id": f"{name}-{card}", "kind": "image", "required": "title" in name,
               "blend": "multiply" if "tape" in name else "normal",
               "bounds": {"x": card * 200 + x, "y": y, "width": width, "height": height}}
              for card in range(cards) for name, x, y, width, height in PIECES]
    design = {"canvas": {"width": cards * 200, "height": 200}, "layers": layers}
    result = subprocess.run([os.environ["PROGRAM"], "-", "--blend", "multiply"], input=json.dumps(design),
                            capture_output=True, text=True, timeout=SECONDS)
    assert result.returncode == 1 and result.stdout == ""
    return result.stderr


def layers_needed(cards):
    """Each card has three titles and two tapes apart, and they all share three fused layers."""
    return 5 * cards + 3


if __name__ == "__main__":
    for cards in (3, 6, 9):
        assert refusal(cards).endswith(f" editable takes {layers_needed(cards)} layers, and the limit is 12\n")

    # The count gives up after a fixed amount of work, and so always at the same number.
    assert refusal(14).endswith(" editable takes at least 65 layers, and the limit is 12\n")

    for cards in (13, 60):
        words = refusal(cards)
        least = re.search(r" editable takes at least (\d+) layers, and the limit is 12\n$", words)
        assert 3 * cards < int(least[1]) <= layers_needed(cards)
    assert refusal(60) == words
