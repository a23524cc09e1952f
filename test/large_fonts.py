#!/usr/bin/env python3
"""Whatever the browser's font size, the mouse paints just the sheep that it was put on."""
import sys

sys.dont_write_bytecode = True
from chromium import open_tab


def set_font(tab, pixels):
    tab.call("Page.setFontSizes", fontSizes={"standard": pixels})


def black_sheep(tab):
    colors = tab.each(".flock .sheep", "it.matches('.black')")
    return {sheep for sheep, is_black in enumerate(colors) if is_black}


def middle_of(tab, sheep):
    box = tab.boxes(".flock .sheep")[sheep]
    return box["x"] + box["width"] / 2, box["y"] + box["height"] / 2


def stroke(tab, start, end):
    """Returns the sheep that changed color."""
    before = black_sheep(tab)
    for kind, (x, y) in [("mousePressed", start), ("mouseMoved", end), ("mouseReleased", end)]:
        tab.call("Input.dispatchMouseEvent", type=kind, x=x, y=y, button="left", clickCount=1)
        tab.draw()
    return black_sheep(tab) ^ before


def a_click_that_slips_paints_one_sheep(tab):
    tab.resize(1366, 768)
    for font, below in [(20, 8), (24, 0)]:
        set_font(tab, font)
        tab.visit("/")
        tab.settle()
        x, y = middle_of(tab, 1)
        painted = stroke(tab, (x, y + below), (x + 1, y + below))
        assert painted == {1}, f"with a font of {font}, a click painted {painted}"
        assert tab.each(".votes b", "it.textContent") == ["59", "76"]


with open_tab() as tab:
    a_click_that_slips_paints_one_sheep(tab)
