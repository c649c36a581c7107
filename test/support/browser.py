"""Drives Chromium, and knows nothing of the page that it shows."""
import fcntl
import json
import os
import shutil
import subprocess
import time


class Browser:
    """One tab of Chromium, driven through the pipes of its DevTools protocol."""

    def __init__(self, profile):
        (their_input, to_browser), (from_browser, their_output) = os.pipe(), os.pipe()

        # Chromium expects them as descriptors 3 and 4.
        def hand_over():
            ends = [fcntl.fcntl(end, fcntl.F_DUPFD, 5) for end in (their_input, their_output)]
            os.dup2(ends[0], 3)
            os.dup2(ends[1], 4)

        names = [os.environ.get("CHROME_PATH"), "chromium", "chromium-browser", "google-chrome"]
        program = next(filter(None, (name and shutil.which(name) for name in names)), None)
        assert program, "Chromium isn't on PATH"
        flags = ["--headless", "--remote-debugging-pipe", "--disable-background-networking"]
        if os.geteuid() == 0:
            flags.append("--no-sandbox")  # Chromium has no sandbox for root.
        self.process = subprocess.Popen(
            [program, *flags, f"--user-data-dir={profile}"],
            preexec_fn=hand_over, close_fds=False, stderr=subprocess.DEVNULL,
        )
        os.close(their_input)
        os.close(their_output)
        self.writer, self.reader = open(to_browser, "wb"), open(from_browser, "rb")
        self.unread, self.last_id, self.session = b"", 0, {}
        tab = self.call("Target.createTarget", url="about:blank")
        self.session = self.call("Target.attachToTarget", flatten=True, **tab)

    def call(self, method, **params):
        self.last_id += 1
        request = {"id": self.last_id, "method": method, "params": params, **self.session}
        self.writer.write(json.dumps(request).encode() + b"\0")
        self.writer.flush()
        while True:
            while b"\0" not in self.unread:
                more = self.reader.read1(1 << 20)
                assert more, "Chromium has stopped"
                self.unread += more
            message, self.unread = self.unread.split(b"\0", 1)
            reply = json.loads(message)
            if reply.get("id") == self.last_id:
                assert "error" not in reply, reply
                return reply["result"]

    def close(self):
        self.writer.close()  # That tells Chromium to quit.
        try:
            self.process.wait(20)
        finally:
            self.process.kill()

    def run(self, function, *arguments):
        call = f"({function})(...{json.dumps(arguments)})"
        reply = self.call("Runtime.evaluate", expression=call, awaitPromise=True, returnByValue=True)
        assert "exceptionDetails" not in reply, reply["exceptionDetails"]
        return reply["result"].get("value")

    def wait_for(self, function, *arguments):
        deadline = time.monotonic() + 60
        while not (found := self.run(function, *arguments)):
            assert time.monotonic() < deadline, f"this never came true: {function} {arguments}"
            time.sleep(0.05)
        return found

    def click(self, label):
        """Clicks with the mouse, once nothing on the page is moving."""
        middle = self.wait_for("""label => {
            const box = [...document.querySelectorAll("button, label")]
              .find(control => new RegExp(label).test(control.ariaLabel ?? control.textContent.trim()))
              ?.getBoundingClientRect()
            const isStill = document.getAnimations().every(one => one.playState != "running")
            return isStill && box && { x: box.x + box.width / 2, y: box.y + box.height / 2 }
        }""", label)
        for kind in ["mousePressed", "mouseReleased"]:
            self.call("Input.dispatchMouseEvent", type=kind, button="left", clickCount=1, **middle)

    def wait_until_still(self):
        self.wait_for("""async () => {
            await new Promise(requestAnimationFrame)
            return document.getAnimations().every(one => one.playState != "running")
        }""")

    def show_as(self, media, scheme="light"):
        features = [{"name": "prefers-color-scheme", "value": scheme}]
        self.call("Emulation.setEmulatedMedia", media=media, features=features)

    def resize(self, width, height, pixel_ratio):
        self.call("Emulation.setDeviceMetricsOverride",
                  width=width, height=height, deviceScaleFactor=pixel_ratio, mobile=False)

    def boxes(self, selector):
        return self.run("""selector => [...document.querySelectorAll(selector)]
            .map(element => element.getBoundingClientRect().toJSON())""", selector)

    def colors_along(self, lines):
        """For each point of each line, the colors within a pixel or so of it in the window."""
        picture = self.call("Page.captureScreenshot")["data"]
        return self.run("""async (picture, lines) => {
            const bytes = Uint8Array.from(atob(picture), c => c.charCodeAt(0))
            const image = await createImageBitmap(new Blob([bytes]))
            const canvas = new OffscreenCanvas(image.width, image.height)
            const context = canvas.getContext("2d", { willReadFrequently: true })
            context.drawImage(image, 0, 0)
            return lines.map(line => line.map(spots => spots.map(([x, y]) =>
              [...context.getImageData(x * devicePixelRatio, y * devicePixelRatio, 1, 1).data.slice(0, 3)])))
        }""", picture, lines)
