#!/usr/bin/env python3
"""Checks the page's pixels with the browser's forced colors on, light and dark."""
import pathlib
import sys

sys.dont_write_bytecode = True
from support.chromium import open_tab

INK = (pathlib.Path(__file__).parent / "support/ink.js").read_text()
LEGEND = "[aria-label='Key to the maps']"

faults = []


class Picture:
    """The whole page, as it's drawn at this width."""

    def __init__(self, tab, title, scheme, width=1400):
        self.tab, self.title = tab, f"{title}, {scheme}"
        features = {"forced-colors": "active", "prefers-color-scheme": scheme, "prefers-reduced-motion": "reduce"}
        tab.call("Emulation.setEmulatedMedia", features=[{"name": k, "value": v} for k, v in features.items()])
        tab.call("Emulation.setDeviceMetricsOverride", width=width, height=4000, deviceScaleFactor=1, mobile=False)
        tab.run("""async () => {
          await new Promise(done => requestAnimationFrame(() => requestAnimationFrame(done)));
          document.getAnimations().forEach(animation => animation.finish());
        }""")
        self.png = tab.call("Page.captureScreenshot")["data"]

    def find(self, selector):
        return self.tab.run(INK, self.png, selector)

    def expect(self, holds, fault):
        if not holds:
            faults.append(f"{self.title}: {fault}")


def look_alike(a, b):
    return abs(a["face"] - b["face"]) < 0.15


def differ_plainly(a, b):
    return abs(a["face"] - b["face"]) > 0.2


def is_readable(element):
    return all(0.01 < ink < 0.99 for ink in element["words"])


def check_first_sample(picture):
    state, last_seen = (picture.find(f".machine-left [data-tip^='{name}:']")[0] for name in ["state", "last_seen"])
    [hole] = picture.find(".machine-left [data-tip^='state:'] + .padding")
    picture.expect(state["edge"] > 0.9 and hole["edge"] > 0.9, "state or its hole has no edges")
    picture.expect(differ_plainly(state, hole), "state looks like the hole after it")

    address = picture.find(".machine-left [data-tip^='address:']")
    picture.expect(len(address) == 3, "address isn't in three pieces")
    picture.expect(all(differ_plainly(piece, last_seen) for piece in address), "address isn't marked")
    picture.expect(look_alike(last_seen, state), "last_seen is marked")

    tiles = picture.find(".machine-left .tile")
    like_first = sum(look_alike(tile, tiles[0]) for tile in tiles)
    unlike_first = sum(differ_plainly(tile, tiles[0]) for tile in tiles)
    picture.expect((like_first, unlike_first) == (43, 42), f"{like_first} of the 85 tiles look alike")
    picture.expect([tile["ring"] > 0.9 for tile in tiles] == [True] + [False] * 84, "the chosen tile is lost")

    wasted, split = picture.find(f"{LEGEND} .swatch")
    picture.expect(wasted["edge"] > 0.9 and look_alike(wasted, hole), "the legend lacks the mark for waste")
    picture.expect(split["edge"] > 0.9 and look_alike(split, address[0]), "the legend lacks the mark for straddles")
    picture.expect(all(map(is_readable, picture.find("h1, h1 *"))), "the title isn't whole")


# The marks that mean one thing. They must look alike, and unlike the others.
MEANINGS = {
    "a field": ".piece.tinted:not(.straddling), .tile:not(.split)",
    "waste": f".piece.padding, .spare, {LEGEND} .wasted",
    "a straddle": f".piece.straddling, .tile.split, {LEGEND} .split",
}


def check_whole_page(picture):
    # Whatever has no words in it can only be seen by its edges, apart from a row's dotted handle.
    for shape in picture.find(".piece, .strip, main :is(span, button)[class]:empty:not(.sortable-handle)"):
        picture.expect(shape["width"] <= 6 or shape["edge"] > 0.3, f"{shape['name']} has no edges")

    for element in picture.find(":is(header, main) :not(option, .sr-only)"):
        picture.expect(is_readable(element), f"{element['name']} can't be read")

    marks = [(meaning, mark) for meaning, selector in MEANINGS.items() for mark in picture.find(selector)]
    examples = dict(marks)
    for meaning, mark in marks:
        for other, example in examples.items():
            is_right = look_alike(mark, example) if other == meaning else differ_plainly(mark, example)
            picture.expect(is_right, f"{mark['name']} is {meaning}, and is wrong beside the mark for {other}")


def press(tab, selector, label):
    tab.wait_for(selector)
    tab.run("""(selector, label) => [...document.querySelectorAll(selector)]
      .find(it => (it.ariaLabel ?? it.textContent).startsWith(label)).click()""", selector, label)


with open_tab() as tab:
    tab.wait_for(".tile")
    for scheme in ["light", "dark"]:
        check_first_sample(Picture(tab, "The first sample", scheme))

    for sample, button in [("A connection", "Record 2 on Wren"), ("A queue", "Preview"), ("A frame", "Record 1")]:
        press(tab, "button", "Start from")
        press(tab, "[role=menuitem]", sample)
        press(tab, "button", button)
        for scheme in ["light", "dark"]:
            for width in [1400, 390]:
                check_whole_page(Picture(tab, f"{sample}, {button}, {width} wide", scheme, width))

sys.exit("\n".join(dict.fromkeys(faults)) or None)
