#!/usr/bin/env python3
"""Zooms in on the built page's sheet as far as it goes, and looks for bare paper in its gaps."""
import collections
import math

from support.pixels import ink_of, points_on
from support.tab import open_tab

# Plain has no meeting points.
PRESETS = ["Vault", "Leaf", "Lampshade", "Shell", "Ripple"]

# At 100%, these sheets are over 5 m long and 1.6 m wide.
LONGEST_DESIGN = "20_40_300_rectangle_gold_lying_unlit_" + "_".join(
    ["0-0", "240-180", "0-20", "240-160"][i % 4] for i in range(20))
WIDEST_DESIGN = "20_40_300_rectangle_gold_lying_unlit_0-0_0-50_30-50"

PAPER_COLOR = [255, 253, 248]


def set_size(tab, percent):
    tab.run("() => document.querySelector('[aria-label=Size]').select()")
    tab.call("Input.insertText", text=str(percent))
    tab.run("() => document.activeElement.blur()")
    tab.wait_for("percent => localStorage.design?.includes(`size${percent}`)", percent)


def pan(tab, spot, to):
    """Drags the sheet so as to bring a spot, which may be out of view, to another that's in view."""
    end = (2 * to[0] - spot[0], 2 * to[1] - spot[1])
    for kind, (x, y) in [("mousePressed", to), ("mouseMoved", end), ("mouseReleased", end)]:
        tab.call("Input.dispatchMouseEvent", type=kind, button="left", x=x, y=y)


def lines_on_screen(tab, kind):
    data = tab.run("kind => document.querySelector(`#pattern .${kind}`).getAttribute('d')", kind)
    return [[tuple(map(float, end.split(","))) for end in line.split()] for line in data.split("M")[1:]]


def check_gaps(tab, design, percent, window):
    """At the furthest zoom, meeting points have ink with gaps off, and none with them on."""
    # These are the coarse pixels that hide a gap best.
    tab.open_design(design, window, pixel_ratio=1)
    set_size(tab, percent)
    ridges, gap = lines_on_screen(tab, "ridge"), 2 / (percent / 100)
    lines = [line for line in ridges + lines_on_screen(tab, "valley") if math.dist(*line) >= 3 * gap]
    points = [end for end, count in collections.Counter(sum(lines, [])).items() if count == 4]

    tab.run("() => document.querySelector('.sheet-panel .well').scrollIntoView()")
    while tab.run("() => document.querySelector('[aria-label=\"Zoom in\"]').ariaDisabled != 'true'"):
        tab.click("^Zoom in$")

    # The legend covers the top of the frame, and the buttons its bottom.
    [frame], [key] = tab.boxes(".sheet-panel .well"), tab.boxes(".sheet-key")
    middle = (frame["left"] + frame["width"] / 2, frame["top"] + frame["height"] / 2)
    to_window = tab.sheet_to_window()
    pan(tab, min((to_window(*point) for point in points), key=lambda spot: math.dist(spot, middle)), middle)
    to_window = tab.sheet_to_window()
    spots = {point: (x, y) for point in points for x, y in [to_window(*point)]
             if frame["left"] + 12 < x < frame["right"] - 12 and key["bottom"] + 2 < y < frame["bottom"] - 50}

    where = f"On {design} at {percent}% in a window of {window}"
    assert spots, f"{where}, no meeting point is in view"
    [colors] = tab.colors_along([[[spot] for spot in spots.values()]])
    assert all(green < 150 for [(_, green, _)] in colors), f"{where}, creases meet in {colors}"

    # A ridge has to take up again just 2 mm from the point that's nearest the middle.
    point = min(spots, key=lambda point: math.dist(spots[point], middle))
    far = next(line[1 - line.index(point)] for line in ridges if point in line)
    share = gap / math.dist(point, far)
    ridge = [to_window(*(near + (end - near) * share for near, end in zip(point, far))), to_window(*far)]

    tab.click("^Gaps at meeting points$")
    tab.wait_until_still()
    colors, [start] = tab.colors_along([[[spot] for spot in spots.values()], points_on(*ridge, 0)[:1]])
    assert all(near == [PAPER_COLOR] for near in colors), f"{where}, gaps are {colors}"
    assert ink_of(start) == "red", f"{where}, a gap is drawn larger than it is"


def check(tab):
    # A gap is smallest on the screen at the largest size. The sheet's frame is shortest on a phone,
    # and narrowest in the narrowest window that has three columns.
    for preset in PRESETS:
        for percent, window in [(400, (390, 800)), (400, (1088, 600)), (400, (1400, 900)), (172, (390, 800))]:
            check_gaps(tab, preset, percent, window)
    check_gaps(tab, LONGEST_DESIGN, 400, (390, 800))
    check_gaps(tab, WIDEST_DESIGN, 400, (1088, 600))


with open_tab() as tab:
    check(tab)
