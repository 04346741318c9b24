#!/usr/bin/env -S python3 -B
"""Draws while the page is frozen, so that the browser hands it each stroke's moves all at once."""
import math
import random

from chromium import CIRCLE, check_circle, check_ends, open_page, straight


def random_path(dice):
    """A looping line along the top of the room, where the floor is open."""
    x, (pace, spin) = dice.uniform(1000, 6000), (dice.uniform(0, 20), dice.uniform(0.05, 0.12))
    return [(x + pace * i + 400 * math.sin(spin * i), 2100 + 400 * math.cos(spin * i))
            for i in range(dice.randrange(40, 90))]


with open_page() as page:
    page.draw(CIRCLE, after_report=lambda number: number == 0 and page.freeze(1.5))
    check_circle(page.trails(1)[0])

    strokes = [straight((1000, 2150), (4000, 2150), 30), straight((4000, 2600), (1000, 2600), 30)]
    page.freeze(1.5)
    for stroke in strokes:
        page.draw(stroke)
    for stroke, trail in zip(strokes, page.trails(3, first=1)):
        check_ends(trail, stroke[0], stroke[-1])
        assert len(trail) > len(stroke), f"{len(trail)} steps for {len(stroke)} reports"

    # Wherever a freeze falls, the trail has a step for each report, and passes by each in order.
    dice = random.Random(1)
    for lines, device in enumerate(["mouse", "finger", "pen"] * 3, 3):
        path = random_path(dice)
        frozen_at, seconds = dice.randrange(len(path) // 2), dice.uniform(0.2, 1.5)
        page.draw(path, device, lambda number: number == frozen_at and page.freeze(seconds))
        trail = page.trails(lines + 1, first=lines)[0]
        check_ends(trail, path[0], path[-1])
        points = iter(trail)
        for spot in path:
            assert any(math.dist(spot, point) < 80 for point in points), f"{device} missed {spot}"
