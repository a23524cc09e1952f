#!/usr/bin/env python3
"""Whatever the browser's font size, the mouse paints just the sheep that it was put on."""
import sys

sys.dont_write_bytecode = True
from chromium import FONTS, open_tab


def set_font(tab, pixels):
    tab.call("Page.setFontSizes", fontSizes={"standard": pixels})
    tab.wait_until(f"getComputedStyle(document.documentElement).fontSize == '{pixels}px'")


def black_sheep(tab):
    colors = tab.each(".flock .sheep", "it.matches('.black')")
    return {sheep for sheep, is_black in enumerate(colors) if is_black}


def middle_of(tab, sheep):
    tab.wait_until("!document.querySelector('.flock').getAnimations({subtree: true}).length")
    box = tab.boxes(".flock .sheep")[sheep]
    return box["x"] + box["width"] / 2, box["y"] + box["height"] / 2


def stroke(tab, start, end):
    """Returns the sheep that changed color."""
    before = black_sheep(tab)
    for kind, (x, y) in [("mousePressed", start), ("mouseMoved", end), ("mouseReleased", end)]:
        tab.call("Input.dispatchMouseEvent", type=kind, x=x, y=y, button="left", clickCount=1)
        tab.draw()
    return black_sheep(tab) ^ before


def a_click_that_slips_paints_one_sheep(tab):
    tab.resize(1366, 768)
    for font, below in [(20, 8), (24, 0)]:
        set_font(tab, font)
        tab.visit("/")
        tab.settle()
        x, y = middle_of(tab, 1)
        painted = stroke(tab, (x, y + below), (x + 1, y + below))
        assert painted == {1}, f"with a font of {font}, a click painted {painted}"
        assert tab.each(".votes b", "it.textContent") == ["59", "76"]


def a_drag_paints_just_its_row_when_scrolled_to_the_end(tab):
    # The first of four bands is tied until it's painted, and then the results have less to say.
    fences = "A" * 34 + "B" * 34 + "C" * 34 + "D" * 33
    tab.visit(f"/?districts=4&goal=&flock={'w' * 17 + 'b' * 17 + 'w' * 101}&fences={fences}")
    tab.settle()
    for font in FONTS:
        set_font(tab, font)
        for width in [390, 1000, 1366]:
            tab.resize(width, 768)
            beneath = tab.boxes("main")[0]["bottom"] - tab.boxes(".pasture")[0]["top"]
            tab.resize(width, round(beneath))
            tab.run("scrollTo(0, 1e6)")
            painted = stroke(tab, middle_of(tab, 17), middle_of(tab, 20))
            assert painted == {17, 18, 19, 20}, f"at {font, width}, a drag painted {painted}"
            tab.press("Undo")


with open_tab() as tab:
    a_click_that_slips_paints_one_sheep(tab)
    a_drag_paints_just_its_row_when_scrolled_to_the_end(tab)
