#!/usr/bin/env -S python3 -B
"""Draws by stylus while a finger rests on the floor."""
import itertools
import math
import time

from chromium import check_ends, open_page, straight


def do(page, device, event, spot):
    page.point(event, spot, time.time(), device)
    page.wait_for_input()


def lines_for(events):
    """The ends of each line. A stylus always draws, and a finger until one lands."""
    lines, leading = [], None
    for device, event, spot in events:
        if event == "Pressed" and leading != "pen":
            lines.append([spot, spot])
            leading = device
        elif device == leading:
            lines[-1][1] = spot
            leading = None if event == "Released" else device
    return lines


def gesture(device, start, end):
    return [(device, "Pressed", start), (device, "Moved", end), (device, "Released", end)]


with open_page() as page:
    stroke, slide = straight((1000, 2150), (4000, 2150), 60), straight((5200, 5200), (5600, 5200), 60)

    def slide_finger(number):
        if number == 0:
            page.wait_for_input()
        page.point("Moved", slide[number], time.time(), "finger")

    do(page, "finger", "Pressed", slide[0])
    page.draw(stroke, "pen", slide_finger)
    do(page, "finger", "Released", slide[-1])
    rest, line = page.trails(2)
    assert all(math.dist(point, slide[0]) < 20 for point in rest)
    check_ends(line, stroke[0], stroke[-1])

    def land_finger(number):
        if number == 0:
            page.wait_for_input()
            page.point("Pressed", slide[0], time.time(), "finger")
        slide_finger(number)

    page.draw(stroke, "pen", land_finger)
    do(page, "finger", "Released", slide[-1])
    check_ends(page.trails(3, first=2)[0], stroke[0], stroke[-1])

    # These are all the orders in which the two can land, move and lift.
    count = 3
    for turns in itertools.combinations(range(6), 3):
        finger = gesture("finger", (5200, 5200), (5600, 5200))
        stylus = gesture("pen", (1000, 2150), (1400, 2150))
        events = [(stylus if turn in turns else finger).pop(0) for turn in range(6)]
        for event in events:
            do(page, *event)
        lines = lines_for(events)
        for trail, ends in zip(page.trails(count + len(lines), first=count), lines):
            check_ends(trail, *ends)
        count += len(lines)

        # A finger that isn't drawing doesn't lead the lifted pen away either.
        time.sleep(0.3)
        pen = page.run("['cx', 'cy'].map(it => +document.querySelector('#leader-spot').getAttribute(it))")
        assert math.dist(pen, lines[-1][1]) < 20, events

    # A tap beside the floor takes the focus from it.
    first, *others = gesture("pen", (1000, 2150), (1400, 2150))
    for event in [first, ("finger", "Pressed", (4800, 6600)), ("finger", "Released", None), *others]:
        do(page, *event)
        time.sleep(0.1)
    check_ends(page.trails(count + 1, first=count)[0], (1000, 2150), (1400, 2150))

    # A stylus that only hovers leaves a finger's line alone.
    stroke, hover = straight((1000, 2150), (4000, 2150), 60), straight((8000, 5000), (8000, 2000), 60)
    page.draw(stroke, "finger", lambda number: page.hover(hover[number], "pen"))
    trail = page.trails(count + 2, first=count + 1)[0]
    check_ends(trail, stroke[0], stroke[-1])
    assert trail == sorted(trail) and all(abs(y - 2150) < 20 for _, y in trail), trail
