"""Opens the built page, and takes the steps on it that the scripts share."""
import contextlib
import os
import signal
import tempfile

from .browser import Browser
from .server import serve


class Tab(Browser):
    """A browser that shows this project's page."""

    def __init__(self, profile, site):
        super().__init__(profile)
        self.site = site

    def open_design(self, design, window=(1280, 1100), pixel_ratio=1):
        """Starts afresh, with a preset by its name or a design as it follows "?design="."""
        self.show_as("screen")
        self.resize(*window, pixel_ratio)
        self.call("Storage.clearDataForOrigin", origin=self.site, storageTypes="local_storage")
        is_preset = design.isalpha()
        self.call("Page.navigate", url=self.site if is_preset else f"{self.site}/?design={design}")
        self.wait_for("() => document.querySelector('#pattern') != null")
        if is_preset:
            # The mouse might not reach it, since the page comes back scrolled as it was.
            self.wait_for("""name => {
                const button = [...document.querySelectorAll(".presets button")].find(one => one.textContent == name)
                button.click()
                return button.ariaPressed == "true"
            }""", design)

    def sheet_to_window(self):
        """Gives a function from a place on the sheet, in millimeters, to where it is now in the window."""
        self.wait_until_still()
        scale, left, top = self.run("""() => {
            const { a, e, f } = document.querySelector("#pattern").getScreenCTM()
            return [a, e, f]
        }""")
        return lambda x, y: (left + x * scale, top + y * scale)


def give_up(*_):
    raise TimeoutError("the checks took over five minutes")


@contextlib.contextmanager
def open_tab():
    """Gives a Tab in a new browser, for the build that `stet test --scripts` names in SITE."""
    signal.signal(signal.SIGALRM, give_up)
    signal.alarm(300)
    with tempfile.TemporaryDirectory(ignore_cleanup_errors=True) as profile, serve(os.environ["SITE"]) as site:
        with contextlib.closing(Tab(profile, site)) as tab:
            yield tab
