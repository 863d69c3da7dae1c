#!/usr/bin/env python3
"""Marks can be told apart in contrast themes. This goes by the pixels on the screen."""
import sys

sys.dont_write_bytecode = True
from chromium import Browser, expect, play_the_chapel_game

SCALE = 4

# Gives a mark's color at its middle, and at points just outside the middle of each of its edges.
SAMPLE = """async (mark, picture, scale) => {
    const bytes = Uint8Array.from(atob(picture), it => it.charCodeAt(0))
    const image = await createImageBitmap(new Blob([bytes]))
    const pen = new OffscreenCanvas(image.width, image.height).getContext('2d')
    pen.drawImage(image, 0, 0)
    const colorAt = (x, y) => {
        const point = new DOMPoint(x, y).matrixTransform(mark.getScreenCTM())
        const box = mark.getBoundingClientRect()
        return [...pen.getImageData((point.x + scrollX - Math.floor(box.x + scrollX)) * scale,
            (point.y + scrollY - Math.floor(box.y + scrollY)) * scale, 1, 1).data].slice(0, 3)
    }
    const corners = [...mark.firstChild.points]
    return [colorAt(0, 0), corners.map((from, i) => {
        const to = corners[(i + 1) % corners.length]
        const out = 0.22 / Math.hypot(to.x - from.x, to.y - from.y)
        return colorAt((from.x + to.x) / 2 + (to.y - from.y) * out, (from.y + to.y) / 2 - (to.x - from.x) * out)
    })]
}"""


def luminance(color):
    red, green, blue = (it / 12.92 if it <= 0.04045 else ((it + 0.055) / 1.055) ** 2.4
                        for it in (channel / 255 for channel in color))
    return 0.2126 * red + 0.7152 * green + 0.0722 * blue


def contrast(one, other):
    darker, lighter = sorted([luminance(one), luminance(other)])
    return (lighter + 0.05) / (darker + 0.05)


def expect_clear_marks(tab, selector, count, theme):
    marks = f"document.querySelectorAll({selector!r})"
    expect(tab.run(f"{marks}.length"), count, f"marks at {selector}")
    for i in range(count):
        x, y = tab.run(f"""{{ {marks}[{i}].scrollIntoView({{ block: 'nearest' }})
            const box = {marks}[{i}].getBoundingClientRect();
            [Math.floor(box.x + scrollX), Math.floor(box.y + scrollY)] }}""")
        clip = {"x": x, "y": y, "width": 24, "height": 24, "scale": SCALE}
        picture = tab.call("Page.captureScreenshot", clip=clip)["data"]
        shape, around = tab.run(f"({SAMPLE})({marks}[{i}], '{picture}', {SCALE})")
        least = min(contrast(shape, behind) for behind in around)
        expect(least >= 4.5, True, f"{theme}: mark {i + 1} at {selector} has a contrast of {least:.1f}")


def open_in_theme(browser, forced_colors, scheme):
    tab = browser.new_tab()
    tab.call("Emulation.setEmulatedMedia", features=[
        {"name": "forced-colors", "value": forced_colors},
        {"name": "prefers-color-scheme", "value": scheme},
        {"name": "prefers-reduced-motion", "value": "reduce"},
    ])
    return tab


for scheme in ["light", "dark"]:
    with Browser() as browser:
        tab = open_in_theme(browser, "active", scheme)
        play_the_chapel_game(tab)
        for label in ["Ruby 1,", "Square", "Ruby 3,"]:
            tab.press(label)
        first_three = "[aria-label=Ruby] .entry:nth-of-type(-n+3) .mark"
        corners = tab.run(f"[...document.querySelectorAll({first_three!r})].map(it => it.firstChild.points.length)")
        expect(corners, [24, 3, 4], "corners of the circle, the triangle and the square")
        expect_clear_marks(tab, first_three, 3, scheme)
        tab.press("Hand it in")
        expect_clear_marks(tab, ".curves .mark", 3, scheme)
