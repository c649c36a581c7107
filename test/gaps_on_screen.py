#!/usr/bin/env python3
"""Zooms in on the built page's sheet as far as it goes, and looks for bare paper in its gaps."""
import collections
import math
import sys

sys.dont_write_bytecode = True
from ink import ink_of, main, points_on

# Plain has no meeting points.
PRESETS = ["Vault", "Leaf", "Lampshade", "Shell", "Ripple"]

# At 100%, these sheets are over 5 m long and 1.6 m wide.
LONGEST_DESIGN = "20_40_300_rectangle_gold_lying_unlit_" + "_".join(
    ["0-0", "240-180", "0-20", "240-160"][i % 4] for i in range(20))
WIDEST_DESIGN = "20_40_300_rectangle_gold_lying_unlit_0-0_0-50_30-50"

PAPER_COLOR = [255, 253, 248]


def open_at(browser, design, percent, window):
    """Opens a preset or a link, on a screen with the coarse pixels that hide a gap best."""
    browser.show_as("screen")
    browser.call("Emulation.setDeviceMetricsOverride",
                 width=window[0], height=window[1], deviceScaleFactor=1, mobile=False)
    browser.call("Storage.clearDataForOrigin", origin=browser.site, storageTypes="local_storage")
    if design in PRESETS:
        browser.call("Page.navigate", url=browser.site)
        browser.wait_for("""name => {
            const button = [...document.querySelectorAll(".presets button")].find(one => one.textContent == name)
            button?.click()
            return button?.ariaPressed == "true"
        }""", design)
    else:
        browser.call("Page.navigate", url=f"{browser.site}/?design={design}")
        browser.wait_for("() => document.querySelector('#pattern') != null")
    browser.run("() => document.querySelector('[aria-label=Size]').select()")
    browser.call("Input.insertText", text=str(percent))
    browser.run("() => document.activeElement.blur()")
    browser.wait_for("percent => localStorage.design?.includes(`size${percent}`)", percent)


def lines_on_screen(browser, kind):
    data = browser.run("kind => document.querySelector(`#pattern .${kind}`).getAttribute('d')", kind)
    return [[tuple(map(float, end.split(","))) for end in line.split()] for line in data.split("M")[1:]]


def check_gaps(browser, design, percent, window):
    """At the furthest zoom, meeting points have ink with gaps off, and none with them on."""
    def to_window(places):
        browser.wait_until_still()
        scale, left, top = browser.run("""() => {
            const { a, e, f } = document.querySelector("#pattern").getScreenCTM()
            return [a, e, f]
        }""")
        return [(left + x * scale, top + y * scale) for x, y in places]

    open_at(browser, design, percent, window)
    ridges, gap = lines_on_screen(browser, "ridge"), 2 / (percent / 100)
    lines = [line for line in ridges + lines_on_screen(browser, "valley") if math.dist(*line) >= 3 * gap]
    points = [end for end, count in collections.Counter(sum(lines, [])).items() if count == 4]

    browser.run("() => document.querySelector('.sheet-panel .well').scrollIntoView()")
    while browser.run("() => document.querySelector('[aria-label=\"Zoom in\"]').ariaDisabled != 'true'"):
        browser.click("^Zoom in$")

    # The legend covers the top of the frame, and the buttons its bottom.
    [frame], [key] = browser.boxes(".sheet-panel .well"), browser.boxes(".sheet-key")
    middle = (frame["left"] + frame["width"] / 2, frame["top"] + frame["height"] / 2)
    browser.drag(min(to_window(points), key=lambda spot: math.dist(spot, middle)), middle)
    spots = {point: (x, y) for point, (x, y) in zip(points, to_window(points))
             if frame["left"] + 12 < x < frame["right"] - 12 and key["bottom"] + 2 < y < frame["bottom"] - 50}

    where = f"On {design} at {percent}% in a window of {window}"
    assert spots, f"{where}, no meeting point is in view"
    [colors] = browser.colors_along([[[spot] for spot in spots.values()]])
    assert all(green < 150 for [(_, green, _)] in colors), f"{where}, creases meet in {colors}"

    # A ridge has to take up again just 2 mm from the point that's nearest the middle.
    point = min(spots, key=lambda point: math.dist(spots[point], middle))
    far = next(line[1 - line.index(point)] for line in ridges if point in line)
    share = gap / math.dist(point, far)
    ridge = to_window([[near + (end - near) * share for near, end in zip(point, far)], far])

    browser.click("^Gaps at meeting points$")
    browser.wait_until_still()
    colors, [start] = browser.colors_along([[[spot] for spot in spots.values()], points_on(*ridge, 0)[:1]])
    assert all(near == [PAPER_COLOR] for near in colors), f"{where}, gaps are {colors}"
    assert ink_of(start) == "red", f"{where}, a gap is drawn larger than it is"


def check(browser):
    # A gap is smallest on the screen at the largest size. The sheet's frame is shortest on a phone,
    # and narrowest in the narrowest window that has three columns.
    for preset in PRESETS:
        for percent, window in [(400, (390, 800)), (400, (1088, 600)), (400, (1400, 900)), (172, (390, 800))]:
            check_gaps(browser, preset, percent, window)
    check_gaps(browser, LONGEST_DESIGN, 400, (390, 800))
    check_gaps(browser, WIDEST_DESIGN, 400, (1088, 600))


main(check)
