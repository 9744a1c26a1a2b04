#!/usr/bin/env python3
"""Reads the page's pixels in a light and a dark high-contrast theme."""
import json
import os
import sys
import tempfile

sys.dont_write_bytecode = True
from lib.chromium import Browser, Tab, serve

# Each pixel of a part of the last picture, as its relative luminance.
PIXELS = """
window.develop = async data => {
  const picture = await createImageBitmap(new Blob([Uint8Array.fromBase64(data)]))
  window.pen = new OffscreenCanvas(picture.width, picture.height).getContext("2d", { willReadFrequently: true })
  pen.drawImage(picture, 0, 0)
}
window.pixels = (...box) => {
  const { data } = pen.getImageData(...box.map(length => Math.round(length * devicePixelRatio)))
  const linear = at => (part => part <= 0.04045 ? part / 12.92 : ((part + 0.055) / 1.055) ** 2.4)(data[at] / 255)
  return Array.from({ length: data.length / 4 },
    (_, at) => 0.2126 * linear(4 * at) + 0.7152 * linear(4 * at + 1) + 0.0722 * linear(4 * at + 2))
}

// The two commonest shades across the middle of some text are its backing and its ink.
window.contrast = text => {
  const range = new Range()
  range.selectNodeContents(text)
  const box = range.getClientRects()[0]
  const shades = Map.groupBy(pixels(box.x, box.y + box.height / 4, box.width, box.height / 2), shade => shade)
  const [one, other = one] = [...shades.values()].sort((a, b) => b.length - a.length).map(all => all[0] + 0.05)
  return Math.max(one / other, other / one)
}

// A part of a cell in black and white, with no color and no grays. The part is in shares of its size.
window.outline = (cell, [left, top, width, height]) => {
  const box = document.querySelector(cell).getBoundingClientRect()
  return pixels(box.x + left * box.width, box.y + top * box.height, width * box.width, height * box.height)
    .map(shade => +(shade > 0.18)).join("")
}
"""

failures = []


def check(is_right, complaint):
    if not is_right:
        failures.append(f"{theme}: {complaint}")


def take_picture(tab):
    tab.read(f"develop({json.dumps(tab.call('Page.captureScreenshot', optimizeForSpeed=True)['data'])})")


def outline(tab, cell, part):
    return tab.read(f"outline('#cell-{cell}', {part})")


def difference(one, other):
    return sum(a != b for a, b in zip(one, other)) / len(one)


def check_lunch(tab):
    for move in [("rack", 0, 3), ("rack", 1, 2), ("log", 0, 1), ("order", 0, 5)]:
        tab.fill(*move)
    tab.click("#cell-log-6")
    take_picture(tab)
    for text in ["#cell-log-0 text", ".levels [aria-pressed=true] small"]:
        ratio = tab.read(f"contrast(document.querySelector('{text}'))")
        check(ratio >= 4.5, f"{text} has a contrast of {ratio:.1f}")

    # This part of a slot is between its letter and its pan, and is plain in blank slot D.
    gap = [0.4, 0.12, 0.4, 0.15]
    for slot in ["rack-0", "rack-1"]:
        share = difference(outline(tab, slot, gap), outline(tab, "rack-3", gap))
        check(0.1 < share < 0.9, f"{slot} has no stripes")

    edge = [0.2, 0, 0.6, 0.12]
    share = difference(outline(tab, "order-0", edge), outline(tab, "order-4", edge))
    check(share > 0.1, "the clue at minute 5 looks like the entry at minute 1")


site = serve(os.environ["SITE"])
for theme in ["light", "dark"]:
    with tempfile.TemporaryDirectory(ignore_cleanup_errors=True) as profile, Browser(profile, site) as browser:
        tab = Tab(browser)
        media = {"forced-colors": "active", "prefers-color-scheme": theme, "prefers-reduced-motion": "reduce"}
        tab.call("Emulation.setEmulatedMedia", features=[dict(name=name, value=media[name]) for name in media])
        tab.call("Emulation.setDeviceMetricsOverride", width=1280, height=900, deviceScaleFactor=3, mobile=False)
        tab.load("lunch-3")
        tab.read(PIXELS)
        check_lunch(tab)

sys.exit("\n".join(failures) or None)
