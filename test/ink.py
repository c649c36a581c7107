#!/usr/bin/env python3
"""Looks at the built page's pixels, on the screen and as it's printed.

A page test can read a line's attributes, but not what the style sheets make of them.
"""
import base64
import math
import re

from support.pixels import ink_of, points_on
from support.tab import open_tab

# One pleat and one right angle, worked out by hand. Each strip is 40 mm deep and 96 across, so 104
# wide, and the zigzag reaches 20 mm each way.
DESIGN = "1_40_192_rectangle_gold_lying_unlit_0-0_0-180_240-180"
SHEET_LENGTH = 420
EDGE = [(0, 0), (104, 0), (208, 0), (208, 200), (208, 420), (104, 420), (0, 420), (0, 200)]
LINES = [
    ("solid red", (104, 0), (104, 160)),
    ("solid red", (0, 200), (104, 160)),
    ("solid red", (104, 160), (208, 200)),
    ("dashed blue", (104, 160), (104, 420)),
    *(("solid black", EDGE[i - 1], EDGE[i]) for i in range(len(EDGE))),
    ("blank", (52, 0), (52, 160)),
]

# Its sheet is 306 by 840 mm, so it takes several pages of any paper, with long captions.
LARGE_DESIGN = "2_14_300_rectangle_gold_lying_unlit_0-0_0-180_240-180_240-0_0-0"

PIXELS_PER_MM = 96 / 25.4
PIXEL_RATIO = 3
PAPER_MM = {"A4": (210, 297), "US Letter": (215.9, 279.4), "A3": (297, 420), "Tabloid": (279.4, 431.8)}
AREA_MM = {"A4": (185, 253), "US Letter": (191, 235), "A3": (272, 376), "Tabloid": (254, 388)}


def open_sheet(tab, design, size):
    tab.open_design(design, pixel_ratio=PIXEL_RATIO)
    tab.wait_for("size => document.querySelector('#sheet-size').textContent == size", size)


def print_on(tab, paper, choice):
    tab.show_as("screen")
    tab.click("^Print…$")
    tab.click(f"^{paper}$")
    tab.click(f"^{choice}")
    tab.run("() => { window.wasPrinted = false; window.print = () => { window.wasPrinted = true } }")
    tab.click("^Print$")
    tab.wait_for("() => window.wasPrinted")


def described(inks):
    """A line in the words of the printed caption."""
    kinds = set(inks) - {None}
    if len(kinds) != 1:
        return " and ".join(sorted(kinds)) or "blank"
    if None not in inks:
        return f"solid {inks[0]}"
    dashes = sum(ink is not None and after is None for ink, after in zip(inks, inks[1:]))
    is_dashed = dashes >= max(2, len(inks) / 20) and 0.2 < inks.count(None) / len(inks) < 0.7
    return f"{'dashed' if is_dashed else 'broken'} {kinds.pop()}"


def check_sheet(tab, where, to_window, box, targets=()):
    """Checks what's inside the box of each line, and returns those that it saw."""
    def is_in_box(spots):
        return all(box["left"] + 1 < x < box["right"] - 1 and box["top"] + 1 < y < box["bottom"] - 1
                   for x, y in spots)

    # A target lies under the pattern, so it shows between a valley's dashes.
    def ink_at(spots, colors):
        is_on_target = any(one["left"] - 1 < x < one["right"] + 1 and one["top"] - 1 < y < one["bottom"] + 1
                           for one in targets for x, y in spots)
        return None if is_on_target and ink_of(colors) == "green" else ink_of(colors)

    # Other lines meet each one at its ends, so those are left out.
    parts = {line: list(filter(is_in_box, points_on(to_window(*line[1]), to_window(*line[2]), 6)))
             for line in LINES}
    parts = {line: points for line, points in parts.items() if len(points) >= 30}
    for line, colors in zip(parts, tab.colors_along(list(parts.values()))):
        found = described(list(map(ink_at, parts[line], colors)))
        assert found == line[0], f"{where}, {line[1]} to {line[2]} is {found}, and not {line[0]}"
    return set(parts)


def check_screen(tab, scheme):
    tab.show_as("screen", scheme)
    to_window = tab.sheet_to_window()
    [box] = tab.boxes("#pattern")
    seen = check_sheet(tab, f"On a {scheme} screen", to_window, box)
    assert seen == set(LINES), f"On a {scheme} screen, part of the sheet is out of sight"

    # Each entry of the legend begins with a sample that's 24 pixels long.
    for kind, expected in [("ridge", "solid red"), ("valley", "dashed blue")]:
        [entry] = tab.boxes(f".legend .{kind}")
        middle = entry["top"] + entry["height"] / 2
        sample = points_on((entry["left"], middle), (entry["left"] + 24, middle), 1)
        inks = [ink_of(near) for near in tab.colors_along([sample])[0]]
        found = described([None if ink == "black" else ink for ink in inks])  # The well may be dark.
        assert found == expected, f"The {scheme} legend shows a {kind} as {found}"


def check_guides(tab, page, area, targets, is_joined):
    """The bar, the trim line and the targets have to show, in an ink that the pattern doesn't use."""
    def inks_along(start, end):
        return [ink_of(near) for near in tab.colors_along([points_on(start, end, 1)])[0]]

    bar = tab.boxes(".bar")[page]
    middle = bar["top"] + bar["height"] / 2
    inks = inks_along((bar["left"] - 3, middle), (bar["right"] + 6, middle))
    assert abs(inks.count("green") - 50 * PIXELS_PER_MM) <= 1, f"Page {page + 1} has no bar of 50 mm"

    right = area["right"] + 1.5  # Any nearer would catch the creases that run to the edge.
    trim = inks_along((right, area["top"]), (right, area["bottom"]))
    assert set(trim) == ({"green", None} if is_joined else {None}), f"Page {page + 1} is trimmed on {set(trim)}"

    assert len(targets) >= 2 if is_joined else not targets
    for box in targets:
        middle = box["top"] + box["height"] / 2
        assert "green" in inks_along((box["left"], middle), (box["right"], middle))


def check_printout(tab, percent, corners, is_turned=False):
    """`corners` has where each page's area starts, in millimeters from the border's top left."""
    def to_window(x, y):
        if is_turned:
            x, y = SHEET_LENGTH - y, x
        return (box["left"] + (x * percent / 100 + 1 - left) * PIXELS_PER_MM,
                box["top"] + (y * percent / 100 + 1 - top) * PIXELS_PER_MM)

    tab.show_as("print")
    captions = tab.run("() => [...document.querySelectorAll('figcaption')].map(c => c.innerText)")
    assert len(captions) == len(corners), captions
    seen = set()
    for page, (left, top) in enumerate(corners):
        assert f"at {percent}%" in captions[page], captions[page]
        assert captions[page].endswith("Solid red: ridge. Dashed blue: valley. Black: cut.")
        tab.run("page => document.querySelectorAll('figure')[page].scrollIntoView()", page)
        box = tab.boxes("figure .area")[page]
        targets = tab.boxes(f"figure:nth-of-type({page + 1}) .target")
        seen |= check_sheet(tab, f"On page {page + 1} at {percent}%", to_window, box, targets)
        check_guides(tab, page, box, targets, is_joined=len(corners) > 1)
    assert seen == set(LINES), f"At {percent}%, no page has {set(LINES) - seen}"


def check_gap(tab, page, place, way):
    """The meeting point is at this place in a page's area, and its straight ridge leaves it this way."""
    tab.show_as("print")
    tab.run("page => document.querySelectorAll('figure')[page].scrollIntoView()", page)
    box = tab.boxes("figure .area")[page]

    # The valley leaves it the other way, and starts with a dash.
    expected = {2.3: "red", 1.7: None, 0: None, -1.7: None, -2.3: "blue"}
    points = [[(box["left"] + (place[0] + way[0] * mm) * PIXELS_PER_MM,
                box["top"] + (place[1] + way[1] * mm) * PIXELS_PER_MM)] for mm in expected]
    found = dict(zip(expected, map(ink_of, tab.colors_along([points])[0])))
    assert found == expected, f"On page {page + 1}, the inks by millimeters from the gap are {found}"


def check_paper(tab, paper, pages):
    """A printout that overflowed would take more sheets of paper than it has pages."""
    tab.show_as("")
    pdf = base64.b64decode(tab.call("Page.printToPDF", preferCSSPageSize=True)["data"])
    sheets = re.findall(rb"/MediaBox\s*\[0 0 ([\d.]+) ([\d.]+)\]", pdf)
    assert len(sheets) == pages, f"{pages} pages took {len(sheets)} sheets of {paper}"
    for points in sheets:
        size = [float(side) * 25.4 / 72 for side in points]
        assert math.dist(size, PAPER_MM[paper]) < 0.5, f"A sheet of {paper} is {size} mm"

    # One that was too wide would be shrunk to fit, inside margins of 10 mm.
    tab.show_as("print")
    for box in tab.boxes("figure .area"):
        area = (box["width"] / PIXELS_PER_MM, box["height"] / PIXELS_PER_MM)
        assert math.dist(area, AREA_MM[paper]) < 0.05, f"The area on {paper} is {area} mm"
        assert box["right"] / PIXELS_PER_MM <= PAPER_MM[paper][0] - 20


def check(tab):
    open_sheet(tab, DESIGN, "208 × 420 mm")
    check_screen(tab, "light")
    check_screen(tab, "dark")
    check_printout(tab, 59, [(0, 0)])
    check_paper(tab, "A4", 1)

    print_on(tab, "A4", "At your size")
    check_printout(tab, 100, [(0, 0), (175, 0), (350, 0)], is_turned=True)

    open_sheet(tab, DESIGN.replace("unlit", "unlit_size150"), "312 × 630 mm")
    print_on(tab, "A4", "At your size")
    check_printout(tab, 150, [(left, top) for top in (0, 243, 486) for left in (0, 175)])

    open_sheet(tab, LARGE_DESIGN, "306 × 840 mm")
    for paper, pages in [("A4", 8), ("US Letter", 8), ("A3", 4), ("Tabloid", 4)]:
        print_on(tab, paper, "At your size")
        check_paper(tab, paper, pages)
        print_on(tab, paper, "On one page")
        check_paper(tab, paper, 1)

    open_sheet(tab, DESIGN, "208 × 420 mm")
    tab.click("^Gaps at meeting points$")
    print_on(tab, "A4", "On one page")
    check_gap(tab, 0, (1 + 104 * 0.59, 1 + 160 * 0.59), (0, -1))
    print_on(tab, "A4", "At your size")
    check_gap(tab, 1, (1 + SHEET_LENGTH - 160 - 175, 1 + 104), (1, 0))


with open_tab() as tab:
    check(tab)
