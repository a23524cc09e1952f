#!/usr/bin/env python3
"""Black looks black and white looks white, whatever the browser is told to do with colors."""
import base64
import re
import sys
import zlib

sys.dont_write_bytecode = True
from chromium import open_tab

SETTINGS = {
    "the usual colors": {},
    "forced dark mode": {"scheme": "dark", "is_darkened": True},
    "dark high contrast": {"scheme": "dark", "forced_colors": "active"},
    "light high contrast": {"forced_colors": "active"},
    "print": {"media": "print"},
}


def display(tab, media="screen", scheme="light", forced_colors="none", is_darkened=False):
    features = {"prefers-color-scheme": scheme, "forced-colors": forced_colors}
    features = [{"name": name, "value": value} for name, value in features.items()]
    tab.call("Emulation.setEmulatedMedia", media=media, features=features)
    tab.call("Emulation.setAutoDarkModeOverride", enabled=is_darkened)
    tab.settle()


def take_picture(tab):
    """Leaves the window's pixels in the page, for `pixels_in`."""
    png = tab.call("Page.captureScreenshot")["data"]
    tab.run(f"""createImageBitmap(new Blob([Uint8Array.fromBase64({png!r})])).then(bitmap => {{
      window.picture = new OffscreenCanvas(bitmap.width, bitmap.height).getContext('2d')
      picture.drawImage(bitmap, 0, 0)
    }})""")


def pixels_in(tab, x, y, width=1, height=1):
    data = tab.run(f"[...picture.getImageData({x}, {y}, {width}, {height}).data]")
    return [tuple(data[at : at + 3]) for at in range(0, len(data), 4)]


def colors_of(tab, selector, across=0.5, down=0.5):
    """Each match's color, at these shares of its width and height."""
    return [
        pixels_in(tab, box["x"] + box["width"] * across, box["y"] + box["height"] * down)[0]
        for box in tab.boxes(selector)
    ]


def shades(colors):
    return "".join("b" if max(it) < 80 else "w" if min(it) > 220 else "?" for it in colors)


def expect_the_opening_council(tab):
    assert shades(colors_of(tab, ".coat", 0.75, 0.5)) == "bbbbbbbww", "the bench"
    parts = [colors_of(tab, ".ballots", (part + 0.5) / 135)[0] for part in range(135)]
    assert re.fullmatch("b{60}w{7}.w{67}", shades(parts)), "the bar, whose middle has a mark"
    for card, black in enumerate([7, 0, 4, 1], 1):
        seats = colors_of(tab, f".goal:nth-child({card}) .seats i")
        assert shades(seats) == "b" * black + "w" * (9 - black), f"the seats on card {card}"

    swatches = []
    for fate in ["needed", "surplus", "losing"]:
        swatches += colors_of(tab, f".fates .{fate}", across=0.02)
        assert swatches[-1] == colors_of(tab, f".stretch.{fate}", down=0.9)[0], f"the key to {fate}"
    assert len(set(swatches)) == 3, "the key"

    for box in tab.boxes(".lane .count"):
        grays = [sum(it) / 3 for it in pixels_in(tab, box["x"], box["y"], box["width"], box["height"])]
        assert max(grays) - min(grays) > 110, "a count beside the lineup"


def printed(tab, has_backgrounds):
    """What a PDF of the page draws."""
    pdf = base64.b64decode(tab.call("Page.printToPDF", printBackground=has_backgrounds)["data"])
    streams = re.findall(rb"/FlateDecode[^>]*>> stream\n(.*?)\nendstream", pdf, re.DOTALL)
    assert streams
    return [zlib.decompress(stream) for stream in streams]


with open_tab() as tab:
    tab.resize(1366, 1400)
    tab.visit("/")
    faults = []
    for name, setting in SETTINGS.items():
        display(tab, **setting)
        take_picture(tab)
        try:
            expect_the_opening_council(tab)
        except AssertionError as fault:
            faults.append(f"in {name}, this is wrong: {fault}")

    # A printer leaves out backgrounds unless it's asked for them, which the screen doesn't show.
    if printed(tab, has_backgrounds=False) != printed(tab, has_backgrounds=True):
        faults.append("a printer leaves out some colors")
    assert not faults, faults
