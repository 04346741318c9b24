#!/usr/bin/env -S python3 -B
"""Draws by stylus while a finger rests on the floor."""
import math
import time

from chromium import check_ends, open_page, straight


def do(page, device, event, spot):
    page.point(event, spot, time.time(), device)
    page.wait_for_input()


with open_page() as page:
    stroke, slide = straight((1000, 2150), (4000, 2150), 60), straight((5200, 5200), (5600, 5200), 60)

    def slide_finger(number):
        if number == 0:
            page.wait_for_input()
        page.point("Moved", slide[number], time.time(), "finger")

    do(page, "finger", "Pressed", slide[0])
    page.draw(stroke, "pen", slide_finger)
    do(page, "finger", "Released", slide[-1])
    rest, line = page.trails(2)
    assert all(math.dist(point, slide[0]) < 20 for point in rest)
    check_ends(line, stroke[0], stroke[-1])

    def land_finger(number):
        if number == 0:
            page.wait_for_input()
            page.point("Pressed", slide[0], time.time(), "finger")
        slide_finger(number)

    page.draw(stroke, "pen", land_finger)
    do(page, "finger", "Released", slide[-1])
    check_ends(page.trails(3, first=2)[0], stroke[0], stroke[-1])
