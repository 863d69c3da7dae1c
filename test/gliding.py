#!/usr/bin/env python3
"""A touch that stops the page gliding changes no pane."""
import sys
import time

sys.dont_write_bytecode = True
from chromium import Browser, expect, play_the_chapel_game


def touch(tab, kind, at, *points):
    """Sends a touch when its time has come, without waiting for a busy page to take it."""
    time.sleep(max(0, at - time.time()))
    return tab.send("Input.dispatchTouchEvent", type=f"touch{kind}", timestamp=at,
                    touchPoints=[{"x": x, "y": y} for x, y in points])


def wait_for_rest(tab):
    before = None
    while before != (before := tab.run("scrollY")):
        time.sleep(0.4)
    return before


def flick(tab, stop_at=None, hold=0.05):
    """Flicks toward the picture, and gives the place where the page comes to rest."""
    tab.run("scrollTo(0, 400)")
    wait_for_rest(tab)
    start = time.time()
    touch(tab, "Start", start, (195, 300))
    for step in range(1, 9):
        touch(tab, "Move", start + 0.13 * step / 8, (195, 300 + 16 * step))
    last = touch(tab, "End", start + 0.13)
    if stop_at:
        touch(tab, "Start", start + 0.23, stop_at)
        last = touch(tab, "End", start + 0.23 + hold)
    tab.browser.reply_to(last)
    return wait_for_rest(tab)


def changed_panes(tab):
    labels = tab.run("[...document.querySelectorAll('.entry')].map(it => it.ariaLabel)")
    expect(len(labels), 21, "panes in the notebook")
    return [label for label in labels if not label.endswith("triangle")]


with Browser() as browser:
    tab = browser.new_tab(390, 660, has_touch=True)
    play_the_chapel_game(tab)
    unstopped = flick(tab)
    for spot in [(120, 300), (260, 300), (195, 120)]:
        for hold in [0.05, 0.3, 0.7]:
            touched = f"a touch at {spot} for {hold} s"
            expect(flick(tab, spot, hold) > unstopped, True, f"{touched} stopped the page")
            expect(changed_panes(tab), [], f"panes that {touched} changed")
    tab.visit()
    expect(changed_panes(tab), [], "panes that had changed after a reload")

    # Once the page has been stopped, the next tap counts.
    top = flick(tab, (120, 300))
    now = time.time()
    touch(tab, "Start", now, (260, 480 - top))
    touch(tab, "End", now + 0.05)
    tab.wait_until("document.querySelector('.entry[aria-label$=circle]')")
    expect(changed_panes(tab), ["Ruby 3, reads 4, circle"], "panes that a tap changed")
