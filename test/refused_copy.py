#!/usr/bin/env python3
"""Presses Copy link in a browser that refuses to copy, which a page test can't arrange."""
from support.tab import open_tab

DESIGN = "1_16_60_rectangle_gold_lying_unlit_0-0_0-50_30-50"
NOTICE = "This browser wouldn't copy the link, so it's in the address bar."


def check(tab):
    tab.open_design(DESIGN)
    tab.run("""() => {
        navigator.clipboard.writeText = () => Promise.reject(new DOMException("", "NotAllowedError"))
    }""")
    tab.click("^Copy link$")
    tab.wait_for("notice => document.body.innerText.includes(notice)", NOTICE)

    address, size, saved = tab.run(
        "() => [location.href, document.querySelector('#sheet-size').textContent, localStorage.getItem('design')]")
    assert address == f"{tab.site}/?design=v49-3606265710_{DESIGN}", f"The address is {address}"
    assert size == "68 × 80 mm", f"The sheet is {size}"
    assert saved is None, f"{saved} is saved"


with open_tab() as tab:
    check(tab)
