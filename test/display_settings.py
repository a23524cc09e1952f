#!/usr/bin/env python3
"""Black looks black and white looks white, whatever the browser is told to do with colors."""
import base64
import re
import sys
import zlib

sys.dont_write_bytecode = True
from chromium import open_tab

SETTINGS = {
    "the usual colors": {},
    "forced dark mode": {"scheme": "dark", "is_darkened": True},
    "dark high contrast": {"scheme": "dark", "forced_colors": "active"},
    "light high contrast": {"forced_colors": "active"},
    "print": {"media": "print"},
}

# No page can opt out of this one, so only the votes and seats keep their colors.
DARKENED_ANYWAY = {"forced dark mode on a light device": {"is_darkened": True}}


def display(tab, media="screen", scheme="light", forced_colors="none", is_darkened=False):
    features = {"prefers-color-scheme": scheme, "forced-colors": forced_colors}
    features = [{"name": name, "value": value} for name, value in features.items()]
    tab.call("Emulation.setEmulatedMedia", media=media, features=features)
    tab.call("Emulation.setAutoDarkModeOverride", enabled=is_darkened)
    tab.settle()


def take_picture(tab):
    """Leaves the window's pixels in the page, for `pixels_in`."""
    png = tab.call("Page.captureScreenshot")["data"]
    tab.run(f"""createImageBitmap(new Blob([Uint8Array.fromBase64({png!r})])).then(bitmap => {{
      window.picture = new OffscreenCanvas(bitmap.width, bitmap.height).getContext('2d')
      picture.drawImage(bitmap, 0, 0)
    }})""")


def pixels_in(tab, box):
    """Each pixel's red, green, blue and opacity, in turn."""
    area = ", ".join(str(box[side]) for side in ["x", "y", "width", "height"])
    return base64.b64decode(tab.run(f"new Uint8Array(picture.getImageData({area}).data).toBase64()"))


def colors_of(tab, selector, across=0.5, down=0.5):
    """Each match's color, at these shares of its width and height."""
    points = [
        {"x": box["x"] + box["width"] * across, "y": box["y"] + box["height"] * down}
        for box in tab.boxes(selector)
    ]
    return [pixels_in(tab, {"width": 1, "height": 1, **point})[:3] for point in points]


def shades(colors):
    return "".join("b" if max(it) < 80 else "w" if min(it) > 220 else "?" for it in colors)


def expect_the_opening_council(tab, when):
    assert shades(colors_of(tab, ".coat", 0.75, 0.5)) == "bbbbbbbww", f"the bench, {when}"

    # A mark covers the middle of the bar.
    parts = [colors_of(tab, ".ballots", (part + 0.5) / 135)[0] for part in range(135)]
    assert re.fullmatch("b{60}w{7}.w{67}", shades(parts)), f"the bar, {when}"
    for card, black in enumerate([7, 0, 4, 1], 1):
        seats = colors_of(tab, f".goal:nth-child({card}) .seats i")
        assert shades(seats) == "b" * black + "w" * (9 - black), f"the seats on card {card}, {when}"

    for sheep in [".flock use", ".voters use"]:
        wool = shades(colors_of(tab, sheep, down=0.65))
        assert wool == "".join(tab.each(sheep, "it.matches('.black') ? 'b' : 'w'")), f"{sheep}, {when}"

    swatches = []
    for fate in ["needed", "surplus", "losing"]:
        swatches += colors_of(tab, f".fates .{fate}", across=0.02)
        assert swatches[-1] == colors_of(tab, f".stretch.{fate}", down=0.9)[0], f"the key to {fate}, {when}"
    assert len(set(swatches)) == 3, f"the key, {when}"

    for box in tab.boxes(".lane .count"):
        greens = pixels_in(tab, box)[1::4]
        assert max(greens) - min(greens) > 110, f"a count beside the lineup, {when}"


def look_alike(a, b):
    """Each painting smooths edges a little differently. One seat on a card is some 200 values."""
    return len(a) == len(b) and sum(abs(x - y) > 32 for x, y in zip(a, b)) < 50


def printed(tab, has_backgrounds):
    """What a PDF of the page draws."""
    pdf = base64.b64decode(tab.call("Page.printToPDF", printBackground=has_backgrounds)["data"])
    streams = re.findall(rb"/FlateDecode[^>]*>> stream\n(.*?)\nendstream", pdf, re.DOTALL)
    assert streams
    return [zlib.decompress(stream) for stream in streams]


def the_opening_council_is_right_in_every_setting(tab):
    tab.visit("/")
    for width, height in [(500, 2000), (1366, 1400)]:
        tab.resize(width, height)
        for name, setting in (SETTINGS | DARKENED_ANYWAY).items():
            display(tab, **setting)
            take_picture(tab)
            expect_the_opening_council(tab, f"in {name}, at a width of {width}")


def no_setting_changes_a_color(tab, address):
    """Whatever is drawn in these parts, now or later, has to look as it usually does."""
    parts = ".choice, .caption p, .pasture, .council, .lineup, .heap"
    tab.resize(1366, 1400)
    tab.visit(address)
    usual = None
    for name, setting in SETTINGS.items():
        display(tab, **setting)
        take_picture(tab)
        drawn = [pixels_in(tab, box) for box in tab.boxes(parts)]
        usual = usual or drawn
        for part, before, after in zip(tab.each(parts, "it.className"), usual, drawn):
            assert look_alike(before, after), f"{name} changes the {part}"

    # A printer leaves out backgrounds unless it's asked for them, which the screen doesn't show.
    assert printed(tab, has_backgrounds=False) == printed(tab, has_backgrounds=True), "a printout"


with open_tab() as tab:
    the_opening_council_is_right_in_every_setting(tab)

    # This has a tie, and Your plan.
    bands = "A" * 34 + "B" * 34 + "C" * 34 + "D" * 33
    flock = "b" * 17 + "w" * 17 + "b" * 34 + "w" * 67
    address = f"/?districts=4&goal=&flock={flock}&fences={bands}&own={bands}"
    no_setting_changes_a_color(tab, address)
    no_setting_changes_a_color(tab, f"{address}&draft={bands}")
