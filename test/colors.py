#!/usr/bin/env python3
"""Reads the colors of "Water" and of the advice, as Lard Street floods with seed 1."""
import sys

sys.dont_write_bytecode = True
from chromium import Page


def play(page, seconds):
    """The page's figures may be a few steps old, but any order brings them up to date."""
    page.wait(seconds)
    page.press("z")
    page.evaluate("giveFrames(1, 0)")


def words_and_colors(page, selector):
    """The classes after an element's first are what color it."""
    classes = page.evaluate(f"[...document.querySelector('{selector}').classList]")
    return page.text(selector), classes[1:]


with Page() as page:
    page.open(seed=0)
    page.evaluate("document.querySelector('select').focus()")
    page.call("Input.dispatchKeyEvent", type="keyDown", key="ArrowDown", windowsVirtualKeyCode=40)

    play(page, 50)
    assert words_and_colors(page, ".headroom") == ("2.0 m down", [])
    blocked = "That barred chunk is blocked by stuck fat. Clear its way before it sets."
    assert words_and_colors(page, ".advice") == (blocked, [])

    play(page, 5)
    assert words_and_colors(page, ".headroom") == ("1.0 m down", ["warning"])

    play(page, 15)
    assert words_and_colors(page, ".headroom") == ("In the street!", ["warning", "danger"])
    flooding = "The street is flooding! Cut a way through for the water."
    assert words_and_colors(page, ".advice") == (flooding, ["urgent"])
    assert page.text(".ledger dl") == "Floating550Stuck3,959Hauled out161Past the outlet52"
