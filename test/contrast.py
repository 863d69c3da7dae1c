#!/usr/bin/env python3
"""Marks can be told apart in contrast themes. This goes by the pixels on the screen."""
import sys

sys.dont_write_bytecode = True
from chromium import Browser, expect, play_the_chapel_game

# Gives a mark's color at its middle, and at points just outside the middle of each of its edges.
SAMPLE = """async (mark, picture, clip) => {
    const bytes = Uint8Array.from(atob(picture), it => it.charCodeAt(0))
    const image = await createImageBitmap(new Blob([bytes]))
    const pen = new OffscreenCanvas(image.width, image.height).getContext('2d')
    pen.drawImage(image, 0, 0)
    const colorAt = (x, y) => {
        const point = new DOMPoint(x, y).matrixTransform(mark.getScreenCTM())
        return [...pen.getImageData((point.x + scrollX - clip.x) * clip.scale,
            (point.y + scrollY - clip.y) * clip.scale, 1, 1).data].slice(0, 3)
    }
    const corners = [...mark.firstChild.points]
    return [colorAt(0, 0), corners.map((from, i) => {
        const to = corners[(i + 1) % corners.length]
        const out = 0.22 / Math.hypot(to.x - from.x, to.y - from.y)
        return colorAt((from.x + to.x) / 2 + (to.y - from.y) * out, (from.y + to.y) / 2 - (to.x - from.x) * out)
    })]
}"""


def luminance(color):
    red, green, blue = (it / 12.92 if it <= 0.04045 else ((it + 0.055) / 1.055) ** 2.4
                        for it in (channel / 255 for channel in color))
    return 0.2126 * red + 0.7152 * green + 0.0722 * blue


def contrast(one, other):
    darker, lighter = sorted([luminance(one), luminance(other)])
    return (lighter + 0.05) / (darker + 0.05)


def expect_clear_marks(tab, selector, count, theme):
    marks = f"document.querySelectorAll({selector!r})"
    expect(tab.run(f"{marks}.length"), count, f"marks at {selector}")
    for i in range(count):
        x, y = tab.run(f"""{{ {marks}[{i}].scrollIntoView({{ block: 'center' }})
            const box = {marks}[{i}].getBoundingClientRect();
            [Math.floor(box.x + scrollX), Math.floor(box.y + scrollY)] }}""")
        clip = {"x": x - 2, "y": y - 2, "width": 24, "height": 24, "scale": 4}
        picture = tab.call("Page.captureScreenshot", clip=clip)["data"]
        shape, around = tab.run(f"({SAMPLE})({marks}[{i}], '{picture}', {clip})")
        least = min(contrast(shape, behind) for behind in around)
        expect(least >= 4.5, True, f"{theme}: mark {i + 1} at {selector} has a contrast of {least:.1f}")


def open_in_theme(browser, forced_colors, scheme):
    tab = browser.new_tab()
    tab.call("Emulation.setEmulatedMedia", features=[
        {"name": "forced-colors", "value": forced_colors},
        {"name": "prefers-color-scheme", "value": scheme},
        {"name": "prefers-reduced-motion", "value": "reduce"},
    ])
    return tab


def hover(tab, selector):
    x, y = tab.run(f"""{{ const box = document.querySelector({selector!r}).getBoundingClientRect();
        [box.x + 4, box.y + box.height / 2] }}""")
    tab.call("Input.dispatchMouseEvent", type="mouseMoved", x=x, y=y)
    tab.run("Promise.allSettled(document.getAnimations().map(it => it.finished))")


def check_the_chapel(tab, theme):
    play_the_chapel_game(tab)
    for label in ["Ruby 1,", "Square", "Ruby 3,"]:
        tab.press(label)
    first_three = "[aria-label=Ruby] .entry:nth-of-type(-n+3) .mark"
    corners = tab.run(f"[...document.querySelectorAll({first_three!r})].map(it => it.firstChild.points.length)")
    expect(corners, [24, 3, 4], "corners of the circle, the triangle and the square")
    expect_clear_marks(tab, first_three, 3, theme)
    tab.press("Hand it in")
    expect_clear_marks(tab, ".curves .mark", 3, theme)


# The Great Rose has all five marks. This takes every one on the page, wherever it is.
def check_every_mark(tab, theme):
    tab.visit("?window=great-rose&glass=7")
    for mark, pane in [("Circle", "Gold 1,"), ("Triangle", "Ruby 1,"), ("Square", "Emerald 1,"),
                       ("Star", "Cobalt 1,"), ("Cross", "Gold 2,")]:
        tab.run(f"document.querySelector('.palette [aria-label={mark}]').click()")
        tab.press(pane)
    expect_clear_marks(tab, ".mark", 10, theme)
    for button in ["[aria-label=Circle]", "[aria-label=Cross]", "[aria-label^='Gold 1,']"]:
        hover(tab, button)
        expect_clear_marks(tab, f"{button} .mark", 1, f"{theme}, under the pointer")
    tab.press("Mark the rest")
    tab.press("Hand it in")
    expect_clear_marks(tab, ".mark", 5, theme)


for forced_colors, scheme in [("active", "light"), ("active", "dark"), ("none", "light")]:
    with Browser() as browser:
        tab = open_in_theme(browser, forced_colors, scheme)
        for check in [check_every_mark, check_the_chapel]:
            check(tab, f"{scheme}, with forced colors {forced_colors}")
