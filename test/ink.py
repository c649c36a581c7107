#!/usr/bin/env python3
"""Looks at the built page's pixels, on the screen and as it's printed.

A page test can read a line's attributes, but not what the style sheets make of them.
"""
import base64
import contextlib
import fcntl
import functools
import http.server
import json
import math
import os
import re
import shutil
import signal
import subprocess
import tempfile
import threading
import time

# One pleat and one right angle, worked out by hand. Each strip is 40 mm deep and 96 across, so 104
# wide, and the zigzag reaches 20 mm each way.
DESIGN = "1_40_192_rectangle_gold_lying_unlit_0-0_0-180_240-180"
SHEET_LENGTH = 420
EDGE = [(0, 0), (104, 0), (208, 0), (208, 200), (208, 420), (104, 420), (0, 420), (0, 200)]
LINES = [
    ("solid red", (104, 0), (104, 160)),
    ("solid red", (0, 200), (104, 160)),
    ("solid red", (104, 160), (208, 200)),
    ("dashed blue", (104, 160), (104, 420)),
    *(("solid black", EDGE[i - 1], EDGE[i]) for i in range(len(EDGE))),
    ("blank", (52, 0), (52, 160)),
]

# Its sheet is 306 by 840 mm, so it takes several pages of any paper, with long captions.
LARGE_DESIGN = "2_14_300_rectangle_gold_lying_unlit_0-0_0-180_240-180_240-0_0-0"

PIXELS_PER_MM = 96 / 25.4
PIXEL_RATIO = 3
PAPER_MM = {"A4": (210, 297), "US Letter": (215.9, 279.4), "A3": (297, 420), "Tabloid": (279.4, 431.8)}
AREA_MM = {"A4": (185, 253), "US Letter": (191, 235), "A3": (272, 376), "Tabloid": (254, 388)}


class Browser:
    """One tab of Chromium, driven through the pipes of its DevTools protocol."""

    def __init__(self, profile, site):
        self.site = site
        (their_input, to_browser), (from_browser, their_output) = os.pipe(), os.pipe()

        # Chromium expects them as descriptors 3 and 4.
        def hand_over():
            ends = [fcntl.fcntl(end, fcntl.F_DUPFD, 5) for end in (their_input, their_output)]
            os.dup2(ends[0], 3)
            os.dup2(ends[1], 4)

        names = [os.environ.get("CHROME_PATH"), "chromium", "chromium-browser", "google-chrome"]
        program = next(filter(None, (name and shutil.which(name) for name in names)), None)
        assert program, "Chromium isn't on PATH"
        flags = ["--headless", "--remote-debugging-pipe", "--disable-background-networking"]
        if os.geteuid() == 0:
            flags.append("--no-sandbox")  # Chromium has no sandbox for root.
        self.process = subprocess.Popen(
            [program, *flags, f"--user-data-dir={profile}"],
            preexec_fn=hand_over, close_fds=False, stderr=subprocess.DEVNULL,
        )
        os.close(their_input)
        os.close(their_output)
        self.writer, self.reader = open(to_browser, "wb"), open(from_browser, "rb")
        self.unread, self.last_id, self.session = b"", 0, {}
        tab = self.call("Target.createTarget", url="about:blank")
        self.session = self.call("Target.attachToTarget", flatten=True, **tab)

    def call(self, method, **params):
        self.last_id += 1
        request = {"id": self.last_id, "method": method, "params": params, **self.session}
        self.writer.write(json.dumps(request).encode() + b"\0")
        self.writer.flush()
        while True:
            while b"\0" not in self.unread:
                more = self.reader.read1(1 << 20)
                assert more, "Chromium has stopped"
                self.unread += more
            message, self.unread = self.unread.split(b"\0", 1)
            reply = json.loads(message)
            if reply.get("id") == self.last_id:
                assert "error" not in reply, reply
                return reply["result"]

    def close(self):
        self.writer.close()  # That tells Chromium to quit.
        try:
            self.process.wait(20)
        finally:
            self.process.kill()

    def run(self, function, *arguments):
        call = f"({function})(...{json.dumps(arguments)})"
        reply = self.call("Runtime.evaluate", expression=call, awaitPromise=True, returnByValue=True)
        assert "exceptionDetails" not in reply, reply["exceptionDetails"]
        return reply["result"].get("value")

    def wait_for(self, function, *arguments):
        deadline = time.monotonic() + 60
        while not (found := self.run(function, *arguments)):
            assert time.monotonic() < deadline, f"this never came true: {function} {arguments}"
            time.sleep(0.05)
        return found

    def click(self, label):
        """Clicks with the mouse, once nothing on the page is moving."""
        middle = self.wait_for("""label => {
            const box = [...document.querySelectorAll("button, label")]
              .find(control => new RegExp(label).test(control.ariaLabel ?? control.textContent.trim()))
              ?.getBoundingClientRect()
            const isStill = document.getAnimations().every(one => one.playState != "running")
            return isStill && box && { x: box.x + box.width / 2, y: box.y + box.height / 2 }
        }""", label)
        for kind in ["mousePressed", "mouseReleased"]:
            self.call("Input.dispatchMouseEvent", type=kind, button="left", clickCount=1, **middle)

    def drag(self, start, end):
        """Drags the picture as far as from one place to another, though the first may be out of view."""
        back = (2 * end[0] - start[0], 2 * end[1] - start[1])
        for kind, (x, y) in [("mousePressed", end), ("mouseMoved", back), ("mouseReleased", back)]:
            self.call("Input.dispatchMouseEvent", type=kind, button="left", x=x, y=y)

    def wait_until_still(self):
        self.wait_for("""async () => {
            await new Promise(requestAnimationFrame)
            return document.getAnimations().every(one => one.playState != "running")
        }""")

    def show_as(self, media, scheme="light"):
        features = [{"name": "prefers-color-scheme", "value": scheme}]
        self.call("Emulation.setEmulatedMedia", media=media, features=features)

    def visit(self, design, size):
        self.show_as("screen")
        self.call("Emulation.setDeviceMetricsOverride",
                  width=1280, height=1100, deviceScaleFactor=PIXEL_RATIO, mobile=False)
        self.call("Page.navigate", url=f"{self.site}/?design={design}")
        self.wait_for("size => document.querySelector('#sheet-size')?.textContent == size", size)

    def print_on(self, paper, choice):
        self.show_as("screen")
        self.click("^Print…$")
        self.click(f"^{paper}$")
        self.click(f"^{choice}")
        self.run("() => { window.wasPrinted = false; window.print = () => { window.wasPrinted = true } }")
        self.click("^Print$")
        self.wait_for("() => window.wasPrinted")

    def boxes(self, selector):
        return self.run("""selector => [...document.querySelectorAll(selector)]
            .map(element => element.getBoundingClientRect().toJSON())""", selector)

    def colors_along(self, lines):
        """For each point of each line, the colors within a pixel or so of it in the window."""
        picture = self.call("Page.captureScreenshot")["data"]
        return self.run("""async (picture, lines) => {
            const bytes = Uint8Array.from(atob(picture), c => c.charCodeAt(0))
            const image = await createImageBitmap(new Blob([bytes]))
            const canvas = new OffscreenCanvas(image.width, image.height)
            const context = canvas.getContext("2d", { willReadFrequently: true })
            context.drawImage(image, 0, 0)
            return lines.map(line => line.map(spots => spots.map(([x, y]) =>
              [...context.getImageData(x * devicePixelRatio, y * devicePixelRatio, 1, 1).data.slice(0, 3)])))
        }""", picture, lines)


def ink_of(colors):
    """Which ink shows among some neighboring pixels, if any."""
    if any(red > 150 and red - max(green, blue) > 80 for red, green, blue in colors):
        return "red"
    if any(blue > 150 and blue - red > 80 for red, _, blue in colors):
        return "blue"
    if any(green > 120 and green - max(red, blue) > 50 for red, green, blue in colors):
        return "green"
    return "black" if any(max(color) < 110 for color in colors) else None


def described(inks):
    """A line in the words of the printed caption."""
    kinds = set(inks) - {None}
    if len(kinds) != 1:
        return " and ".join(sorted(kinds)) or "blank"
    if None not in inks:
        return f"solid {inks[0]}"
    dashes = sum(ink is not None and after is None for ink, after in zip(inks, inks[1:]))
    is_dashed = dashes >= max(2, len(inks) / 20) and 0.2 < inks.count(None) / len(inks) < 0.7
    return f"{'dashed' if is_dashed else 'broken'} {kinds.pop()}"


def points_on(start, end, margin):
    """Points a pixel apart along a line, each with the spots that are just to either side of it."""
    length = math.dist(start, end)
    dx, dy = (end[0] - start[0]) / length, (end[1] - start[1]) / length
    return [
        [(start[0] + dx * at - dy * aside / 3, start[1] + dy * at + dx * aside / 3)
         for aside in range(-3, 4)]
        for at in range(margin, int(length) - margin)
    ]


def check_sheet(browser, where, to_window, box, targets=()):
    """Checks what's inside the box of each line, and returns those that it saw."""
    def is_in_box(spots):
        return all(box["left"] + 1 < x < box["right"] - 1 and box["top"] + 1 < y < box["bottom"] - 1
                   for x, y in spots)

    # A target lies under the pattern, so it shows between a valley's dashes.
    def ink_at(spots, colors):
        is_on_target = any(one["left"] - 1 < x < one["right"] + 1 and one["top"] - 1 < y < one["bottom"] + 1
                           for one in targets for x, y in spots)
        return None if is_on_target and ink_of(colors) == "green" else ink_of(colors)

    # Other lines meet each one at its ends, so those are left out.
    parts = {line: list(filter(is_in_box, points_on(to_window(*line[1]), to_window(*line[2]), 6)))
             for line in LINES}
    parts = {line: points for line, points in parts.items() if len(points) >= 30}
    for line, colors in zip(parts, browser.colors_along(list(parts.values()))):
        found = described(list(map(ink_at, parts[line], colors)))
        assert found == line[0], f"{where}, {line[1]} to {line[2]} is {found}, and not {line[0]}"
    return set(parts)


def check_screen(browser, scheme):
    browser.show_as("screen", scheme)
    scale, left, top = browser.run("""() => {
        const { a, e, f } = document.querySelector("#pattern").getScreenCTM()
        return [a, e, f]
    }""")
    [box] = browser.boxes("#pattern")
    seen = check_sheet(browser, f"On a {scheme} screen",
                       lambda x, y: (left + x * scale, top + y * scale), box)
    assert seen == set(LINES), f"On a {scheme} screen, part of the sheet is out of sight"

    # Each entry of the legend begins with a sample that's 24 pixels long.
    for kind, expected in [("ridge", "solid red"), ("valley", "dashed blue")]:
        [entry] = browser.boxes(f".legend .{kind}")
        middle = entry["top"] + entry["height"] / 2
        sample = points_on((entry["left"], middle), (entry["left"] + 24, middle), 1)
        inks = [ink_of(near) for near in browser.colors_along([sample])[0]]
        found = described([None if ink == "black" else ink for ink in inks])  # The well may be dark.
        assert found == expected, f"The {scheme} legend shows a {kind} as {found}"


def check_guides(browser, page, area, targets, is_joined):
    """The bar, the trim line and the targets have to show, in an ink that the pattern doesn't use."""
    def inks_along(start, end):
        return [ink_of(near) for near in browser.colors_along([points_on(start, end, 1)])[0]]

    bar = browser.boxes(".bar")[page]
    middle = bar["top"] + bar["height"] / 2
    inks = inks_along((bar["left"] - 3, middle), (bar["right"] + 6, middle))
    assert abs(inks.count("green") - 50 * PIXELS_PER_MM) <= 1, f"Page {page + 1} has no bar of 50 mm"

    right = area["right"] + 1.5  # Any nearer would catch the creases that run to the edge.
    trim = inks_along((right, area["top"]), (right, area["bottom"]))
    assert set(trim) == ({"green", None} if is_joined else {None}), f"Page {page + 1} is trimmed on {set(trim)}"

    assert len(targets) >= 2 if is_joined else not targets
    for box in targets:
        middle = box["top"] + box["height"] / 2
        assert "green" in inks_along((box["left"], middle), (box["right"], middle))


def check_printout(browser, percent, corners, is_turned=False):
    """`corners` has where each page's area starts, in millimeters from the border's top left."""
    def to_window(x, y):
        if is_turned:
            x, y = SHEET_LENGTH - y, x
        return (box["left"] + (x * percent / 100 + 1 - left) * PIXELS_PER_MM,
                box["top"] + (y * percent / 100 + 1 - top) * PIXELS_PER_MM)

    browser.show_as("print")
    captions = browser.run("() => [...document.querySelectorAll('figcaption')].map(c => c.innerText)")
    assert len(captions) == len(corners), captions
    seen = set()
    for page, (left, top) in enumerate(corners):
        assert f"at {percent}%" in captions[page], captions[page]
        assert captions[page].endswith("Solid red: ridge. Dashed blue: valley. Black: cut.")
        browser.run("page => document.querySelectorAll('figure')[page].scrollIntoView()", page)
        box = browser.boxes("figure .area")[page]
        targets = browser.boxes(f"figure:nth-of-type({page + 1}) .target")
        seen |= check_sheet(browser, f"On page {page + 1} at {percent}%", to_window, box, targets)
        check_guides(browser, page, box, targets, is_joined=len(corners) > 1)
    assert seen == set(LINES), f"At {percent}%, no page has {set(LINES) - seen}"


def check_gap(browser, page, place, way):
    """The meeting point is at this place in a page's area, and its straight ridge leaves it this way."""
    browser.show_as("print")
    browser.run("page => document.querySelectorAll('figure')[page].scrollIntoView()", page)
    box = browser.boxes("figure .area")[page]

    # The valley leaves it the other way, and starts with a dash.
    expected = {2.3: "red", 1.7: None, 0: None, -1.7: None, -2.3: "blue"}
    points = [[(box["left"] + (place[0] + way[0] * mm) * PIXELS_PER_MM,
                box["top"] + (place[1] + way[1] * mm) * PIXELS_PER_MM)] for mm in expected]
    found = dict(zip(expected, map(ink_of, browser.colors_along([points])[0])))
    assert found == expected, f"On page {page + 1}, the inks by millimeters from the gap are {found}"


def check_paper(browser, paper, pages):
    """A printout that overflowed would take more sheets of paper than it has pages."""
    browser.show_as("")
    pdf = base64.b64decode(browser.call("Page.printToPDF", preferCSSPageSize=True)["data"])
    sheets = re.findall(rb"/MediaBox\s*\[0 0 ([\d.]+) ([\d.]+)\]", pdf)
    assert len(sheets) == pages, f"{pages} pages took {len(sheets)} sheets of {paper}"
    for points in sheets:
        size = [float(side) * 25.4 / 72 for side in points]
        assert math.dist(size, PAPER_MM[paper]) < 0.5, f"A sheet of {paper} is {size} mm"

    # One that was too wide would be shrunk to fit, inside margins of 10 mm.
    browser.show_as("print")
    for box in browser.boxes("figure .area"):
        area = (box["width"] / PIXELS_PER_MM, box["height"] / PIXELS_PER_MM)
        assert math.dist(area, AREA_MM[paper]) < 0.05, f"The area on {paper} is {area} mm"
        assert box["right"] / PIXELS_PER_MM <= PAPER_MM[paper][0] - 20


def check(browser):
    browser.visit(DESIGN, "208 × 420 mm")
    check_screen(browser, "light")
    check_screen(browser, "dark")
    check_printout(browser, 59, [(0, 0)])
    check_paper(browser, "A4", 1)

    browser.print_on("A4", "At your size")
    check_printout(browser, 100, [(0, 0), (175, 0), (350, 0)], is_turned=True)

    browser.visit(DESIGN.replace("unlit", "unlit_size150"), "312 × 630 mm")
    browser.print_on("A4", "At your size")
    check_printout(browser, 150, [(left, top) for top in (0, 243, 486) for left in (0, 175)])

    browser.visit(LARGE_DESIGN, "306 × 840 mm")
    for paper, pages in [("A4", 8), ("US Letter", 8), ("A3", 4), ("Tabloid", 4)]:
        browser.print_on(paper, "At your size")
        check_paper(browser, paper, pages)
        browser.print_on(paper, "On one page")
        check_paper(browser, paper, 1)

    browser.visit(DESIGN, "208 × 420 mm")
    browser.click("^Gaps at meeting points$")
    browser.print_on("A4", "On one page")
    check_gap(browser, 0, (1 + 104 * 0.59, 1 + 160 * 0.59), (0, -1))
    browser.print_on("A4", "At your size")
    check_gap(browser, 1, (1 + SHEET_LENGTH - 160 - 175, 1 + 104), (1, 0))


class QuietFiles(http.server.SimpleHTTPRequestHandler):
    def log_message(self, *_):
        pass


def give_up(*_):
    raise TimeoutError("the checks took over five minutes")


def main(check):
    signal.signal(signal.SIGALRM, give_up)
    signal.alarm(300)
    files = functools.partial(QuietFiles, directory=os.environ["SITE"])
    server = http.server.ThreadingHTTPServer(("127.0.0.1", 0), files)
    with tempfile.TemporaryDirectory(ignore_cleanup_errors=True) as profile:
        site = f"http://127.0.0.1:{server.server_port}"
        with contextlib.closing(Browser(profile, site)) as browser:
            threading.Thread(target=server.serve_forever, daemon=True).start()
            check(browser)


if __name__ == "__main__":
    main(check)
