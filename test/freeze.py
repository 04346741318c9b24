#!/usr/bin/env -S python3 -B
"""Draws while the page is frozen, so that the browser hands it each stroke's moves all at once."""
from chromium import CIRCLE, check_circle, check_ends, open_page, straight

with open_page() as page:
    page.draw(CIRCLE, after_report=lambda number: number == 0 and page.freeze(1.5))
    check_circle(page.trails(1)[0])

    strokes = [straight((1000, 2150), (4000, 2150), 30), straight((4000, 2600), (1000, 2600), 30)]
    page.freeze(1.5)
    for stroke in strokes:
        page.draw(stroke)
    for stroke, trail in zip(strokes, page.trails(3, first=1)):
        check_ends(trail, stroke[0], stroke[-1])
        assert len(trail) > len(stroke), f"{len(trail)} steps for {len(stroke)} reports"
