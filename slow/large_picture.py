#!/usr/bin/env -S python3 -B
"""Draws while the page is busy with half an hour of drawing. SITE names a built site."""
import os
import sys
import time

sys.path.insert(0, os.path.join(os.path.dirname(__file__), "../test"))
from chromium import CIRCLE, check_circle, open_page

LINES = 180

# The page goes by the times on its events, so it can be told of a ten-second line all at once.
TEN_SECOND_LINE = """(number => {
  const floor = document.querySelector('#floor'), box = floor.getBoundingClientRect()
  const start = performance.now() - 10000, scale = box.width / 9600
  for (let i = 0; i <= 600; i++) {
    const x = 4800 + 3800 * Math.sin(i / 70 + number), y = 2200 + 500 * Math.sin(i / 11 + number)
    const event = new PointerEvent(i == 0 ? 'pointerdown' : i < 600 ? 'pointermove' : 'pointerup',
      {bubbles: true, pointerId: 1, clientX: box.x + x * scale, clientY: box.y + y * scale})
    floor.dispatchEvent(Object.defineProperty(event, 'timeStamp', {value: start + i * 1000 / 60}))
  }
})(%d)"""


def settle(page):
    time.sleep(2)
    page.run("new Promise(done => requestAnimationFrame(() => requestAnimationFrame(done)))")
    time.sleep(2)


def choose_inks(page):
    page.click("Darks")
    time.sleep(0.4)


def undo_mop(page):
    page.click("Mop")
    settle(page)
    page.click("Undo")
    time.sleep(0.4)


def reload(page):
    page.run("window.isOld = true")
    page.call("Page.reload")
    page.wait_until("!window.isOld && document.querySelector('#floor')")


with open_page() as page:
    page.wait_until("!document.querySelector('.swatch')")

    # This is timed, so it needs a quiet machine.
    start = time.time()
    page.draw(CIRCLE, after_report=lambda number: number == 0 and page.freeze(1.5))
    check_circle(page.trails(1)[0])
    wait = time.time() - start - 1.5
    print(f"inked {wait:.2f} s after a freeze")
    assert wait < 1
    page.click("Undo")

    for number in range(LINES):
        page.run(TEN_SECOND_LINE % number)
        page.trails(number + 1, first=number)

    for make_busy in [choose_inks, undo_mop, reload]:
        settle(page)
        make_busy(page)
        page.draw(CIRCLE)
        trail = page.trails(LINES + 1, first=LINES)[0]
        print(f"{make_busy.__name__}: {len(trail)} points")
        check_circle(trail)
        page.click("Undo")
