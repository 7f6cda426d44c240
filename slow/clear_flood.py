#!/usr/bin/env python3
"""Checks the page when a clear street floods, and the crew is called back to it.

That's several minutes of play, which is too slow for the gate, so README.md says how to run it.
"""
import pathlib
import sys

sys.dont_write_bytecode = True
sys.path.append(str(pathlib.Path(__file__).parent.parent / "test"))
from chromium import Page


def wait_until(page, condition):
    for _ in range(300 * 5):
        if condition():
            return
        page.wait(0.2)
    raise AssertionError("it didn't happen within five minutes")


def street(page):
    return page.evaluate("document.querySelector('select').value")


with Page() as page:
    page.open(seed=0)
    page.evaluate("document.querySelector('select').focus()")
    page.call("Input.dispatchKeyEvent", type="keyDown", key="End", windowsVirtualKeyCode=35)
    page.press("c")
    wait_until(page, lambda: page.text(".cleared"))
    page.press("c")
    page.wait(0.05)
    if page.text(".gate") == "Flush!":
        page.press("g")
    banner = page.text(".cleared")
    assert banner.startswith("Tallow Row is clear!"), banner

    wait_until(page, lambda: page.text(".headroom") == "In the street!")
    assert page.text(".advice").startswith("The street is flooding!")
    for width, height in [(390, 640), (320, 568), (844, 390), (1280, 800)]:
        page.resize(width, height)
        sign, warning, cleared, panel = map(page.box, [".street-sign", ".advice", ".cleared", ".panel"])
        for upper, lower in [(sign, warning), (warning, cleared), (cleared, panel)]:
            assert 0 <= upper["top"] < upper["bottom"] <= lower["top"], (width, upper, lower)
            assert 0 <= lower["left"] and lower["right"] <= width, (width, lower)

    page.press("c")
    wait_until(page, lambda: int(page.text(".fat-left").split("%")[0]) <= 20 or street(page) != "tallow_row")
    page.wait(11)
    assert street(page) == "tallow_row" and page.text(".cleared") == banner
    page.wait(1.5)
    assert street(page) == "dripping_lane"
    print("The warning and the banner both showed, and the crew moved on once it was done.")
