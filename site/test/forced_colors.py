#!/usr/bin/env python3
"""Reads the page's pixels in a light and a dark high-contrast theme."""
import itertools
import json
import os
import sys
import tempfile

sys.dont_write_bytecode = True
from lib.chromium import Browser, Tab, serve
from lib.page import solve_breakfast

# Each pixel of a part of the last picture, as its relative luminance.
PIXELS = """
window.develop = async data => {
  const picture = await createImageBitmap(new Blob([Uint8Array.fromBase64(data)]))
  window.pen = new OffscreenCanvas(picture.width, picture.height).getContext("2d", { willReadFrequently: true })
  pen.drawImage(picture, 0, 0)
}
window.pixels = (...box) => {
  const { data } = pen.getImageData(...box.map(length => Math.round(length * devicePixelRatio)))
  const linear = at => (part => part <= 0.04045 ? part / 12.92 : ((part + 0.055) / 1.055) ** 2.4)(data[at] / 255)
  return Array.from({ length: data.length / 4 },
    (_, at) => 0.2126 * linear(4 * at) + 0.7152 * linear(4 * at + 1) + 0.0722 * linear(4 * at + 2))
}

// The two commonest shades across the middle of some text are its backing and its ink.
window.contrast = text => {
  const range = new Range()
  range.selectNodeContents(text)
  const box = range.getClientRects()[0]
  const shades = Map.groupBy(pixels(box.x, box.y + box.height / 4, box.width, box.height / 2), shade => shade)
  const [one, other = one] = [...shades.values()].sort((a, b) => b.length - a.length).map(all => all[0] + 0.05)
  return Math.max(one / other, other / one)
}

// All the text that shows, apart from what's on a disabled button or behind a dialog.
window.texts = () => [...(document.querySelector("dialog") ?? document.body).querySelectorAll("*")]
  .filter(element => element.checkVisibility({ opacityProperty: true }) && !element.closest(":disabled, .sr-only"))
  .flatMap(element => [...element.childNodes])
  .filter(node => node.nodeType == Node.TEXT_NODE && /[\\p{L}\\d]/u.test(node.data))

// This has no color and no grays.
window.black_and_white = (...box) => pixels(...box).map(shade => +(shade > 0.18)).join("")

// The part is given in shares of the cell's size.
window.outline = (cell, [left, top, width, height]) => {
  const box = document.querySelector(cell).getBoundingClientRect()
  return black_and_white(box.x + left * box.width, box.y + top * box.height, width * box.width, height * box.height)
}
"""


class Report:
    """All that's wrong in one theme."""

    def __init__(self, theme):
        self.theme = theme
        self.failures = []

    def check(self, is_right, complaint):
        if not is_right:
            self.failures.append(f"{self.theme}: {complaint}")


def take_picture(tab, **options):
    picture = tab.call("Page.captureScreenshot", optimizeForSpeed=True, **options)["data"]
    tab.read(f"develop({json.dumps(picture)})")


def outline(tab, cell, part):
    return tab.read(f"outline('#cell-{cell}', {part})")


def difference(one, other):
    return sum(a != b for a, b in zip(one, other)) / len(one)


def check_lunch(report, tab):
    for move in [("rack", 0, 3), ("rack", 1, 2), ("log", 0, 1), ("order", 0, 5)]:
        tab.fill(*move)
    tab.click("#cell-log-6")
    take_picture(tab)
    for text in ["#cell-log-0 text", ".levels [aria-pressed=true] small"]:
        ratio = tab.read(f"contrast(document.querySelector('{text}'))")
        report.check(ratio >= 4.5, f"{text} has a contrast of {ratio:.1f}")

    # This part of a slot is between its letter and its pan, and is plain in blank slot D.
    gap = [0.4, 0.12, 0.4, 0.15]
    for slot in ["rack-0", "rack-1"]:
        share = difference(outline(tab, slot, gap), outline(tab, "rack-3", gap))
        report.check(0.1 < share < 0.9, f"{slot} has no stripes")

    edge = [0.2, 0, 0.6, 0.12]
    share = difference(outline(tab, "order-0", edge), outline(tab, "order-4", edge))
    report.check(share > 0.1, "the clue at minute 5 looks like the entry at minute 1")


def check_every_text(report, tab, screen):
    take_picture(tab)
    found = tab.read("texts().map(text => [text.data, contrast(text)])")
    report.check(len(found) > 10, f"{screen} has only {found}")
    for text, ratio in found:
        report.check(ratio >= 4.5, f"on {screen}, {text!r} has a contrast of {ratio:.1f}")


def check_every_screen(report, tab):
    tab.press("s")
    tab.fill("log", 1, 7)
    tab.fill("log", 5, 6)
    tab.click("#cell-log-3")
    for key in "n25":
        tab.press(key)
    check_every_text(report, tab, "the board")

    load(tab, "breakfast-1")
    for key in "hhhhh":
        tab.press(key)
    check_every_text(report, tab, "a hint")
    solve_breakfast(tab)
    tab.click(".minute[aria-label^='Play minute 4']")
    tab.expect("document.querySelector('.tools .bright').innerText", "Play")
    check_every_text(report, tab, "the replay")
    tab.click(".help")
    check_every_text(report, tab, "How to play")


def check_every_look(report, tab, cell):
    """Dresses one cell in each way that a cell can be, and no two may look alike."""
    tab.press("s")
    tab.click(f"#cell-{cell}")
    tab.press("1")
    tab.click("#cell-order-5")
    tab.read("document.activeElement.blur(), scrollTo(0, 0)")
    box = tab.read(f"document.querySelector('#cell-{cell}').getBoundingClientRect().toJSON()")
    clip = dict(x=box["x"] - 8, y=box["y"] - 8, width=box["width"] + 16, height=box["height"] + 16, scale=1)

    looks = {}
    for kind in ["clue", "entry", "entry supposed", "entry hinted", "entry supposed hinted"]:
        for state in ["", "selected", "misplaced", "selected misplaced"]:
            look = f"{kind} {state}"
            tab.read(f"""(cell => {{
                for (const name of ["clue", "supposed", "hinted", "selected", "misplaced"])
                  cell.classList.toggle(name, "{look}".includes(name))
                cell.querySelector(".mark").style.display = "{look}".includes("supposed") ? "" : "none"
            }})(document.querySelector("#cell-{cell}"))""")
            take_picture(tab, clip=clip)
            looks[look] = tab.read(f"black_and_white(0, 0, {clip['width']}, {clip['height']})")

    for one, other in itertools.combinations(looks, 2):
        share = difference(looks[one], looks[other])
        report.check(share > 0.02, f"in {cell}, {one!r} and {other!r} differ in {share:.1%} of their pixels")


def load(tab, shift):
    tab.load(shift)
    tab.read(PIXELS)


def resize(tab, width, height):
    tab.call("Emulation.setDeviceMetricsOverride", width=width, height=height, deviceScaleFactor=3, mobile=False)


def failures_in(theme, site):
    report = Report(theme)
    with tempfile.TemporaryDirectory(ignore_cleanup_errors=True) as profile, Browser(profile, site) as browser:
        tab = Tab(browser)
        media = {"forced-colors": "active", "prefers-color-scheme": theme, "prefers-reduced-motion": "reduce"}
        tab.call("Emulation.setEmulatedMedia", features=[dict(name=name, value=media[name]) for name in media])
        resize(tab, 1280, 900)
        load(tab, "lunch-3")
        check_lunch(report, tab)
        check_every_screen(report, tab)

        # A banquet on a phone has the smallest cells.
        for width, shift, cell in [(1280, "lunch-1", "rack-0"), (360, "banquet-1", "log-0")]:
            resize(tab, width, 900)
            load(tab, shift)
            check_every_look(report, tab, cell)

    return report.failures


site = serve(os.environ["SITE"])
sys.exit("\n".join(failures_in("light", site) + failures_in("dark", site)) or None)
