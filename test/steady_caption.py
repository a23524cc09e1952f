#!/usr/bin/env python3
"""Whatever the font size and the window's width, no change of caption moves the pasture."""
import sys

sys.dont_write_bytecode = True
from chromium import FONTS, open_tab

# These are on both sides of each width at which the layout changes.
WIDTHS = [320, 390, 659, 660, 999, 1000, 1259, 1260, 1366, 1920]


def pasture_places(tab):
    """The root's font stands in for the browser's, which is too slow to change so often."""
    places = {}
    for width in WIDTHS:
        tab.resize(width, 768)
        boxes = tab.run(f"""{FONTS}.map(font => {{
          document.documentElement.style.fontSize = font + 'px'
          scrollTo(0, 0)
          return document.querySelector('.pasture').getBoundingClientRect().toJSON()
        }})""")
        places.update({(font, width): box for font, box in zip(FONTS, boxes)})
    return places


with open_tab() as tab:
    tab.visit(f"/?districts=3&own={'A' * 45 + 'B' * 45 + 'C' * 45}")
    tab.settle()
    usual = pasture_places(tab)
    for button, caption in [
        ("Favor white", "The best plan found for electing white sheep"),
        ("Keep compact", "The best plan found for using the least fence"),
        ("Close races", "The best plan found for races"),
        ("Search longer", "Searching"),
        ("Hold fences", "These fences stay put"),
        ("1 black seat:", "Plan "),
        ("Draw fences", "Ready to put up"),
        ("Put up fences", "Your own plan"),
    ]:
        tab.press(button)
        assert tab.each(".caption p", "it.textContent")[0].startswith(caption), caption
        moved = [layout for layout, place in pasture_places(tab).items() if place != usual[layout]]
        assert not moved, f"{caption!r} moves the pasture at these fonts and widths: {moved}"
