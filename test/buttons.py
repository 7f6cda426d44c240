#!/usr/bin/env python3
"""Holds several mouse buttons at once, at the start of Dripping Lane with seed 1."""
import sys

sys.dont_write_bytecode = True
from chromium import Page


def the_right_button_ends_a_stroke(page, lets_go_of_left):
    page.open(seed=1)
    assert page.text(".stuck dd") == "2,097"
    page.point((70, 31))
    page.down("left")
    page.down("right")
    if lets_go_of_left:
        page.up("left")
    page.point((90, 31))
    for button in list(page.held):
        page.up(button)
    page.wait(1.5)
    assert (page.text(".hauled dd"), page.text(".forecast")) == ("4", None), page.text(".hauled dd")

    # Now that both are up, the left button works as before.
    page.point((70, 31))
    page.down("left")
    page.point((90, 31))
    page.up("left")
    page.wait(1)
    assert int(page.text(".hauled dd")) > 20


def ledger_after_spraying(page, end_spray):
    page.open(seed=1)
    page.press("2")
    page.point((80, 33))
    page.down("left")
    page.wait(0.5)
    end_spray()
    page.wait(1)
    return page.text(".ledger dl")


def the_right_button_ends_a_spray(page):
    let_go = ledger_after_spraying(page, lambda: page.up("left"))
    assert ledger_after_spraying(page, lambda: page.down("right")) == let_go
    assert ledger_after_spraying(page, lambda: None) != let_go


def has_chalk(page):
    page.wait(0.05)
    return page.text(".forecast") is not None


def the_drag_then_looks_around(page):
    page.open(seed=1)
    page.press("p")
    page.point((70, 31))
    page.mouse("mouseWheel", deltaX=0, deltaY=-400)
    for button in ["left", "right"]:
        page.down(button)
    page.point((70, 12))
    for button in ["left", "right"]:
        page.up(button)
    page.press("z")
    assert not has_chalk(page)

    # The fat has come with the pointer, to where the earth was.
    page.press("left")
    assert has_chalk(page)


with Page() as page:
    the_right_button_ends_a_stroke(page, lets_go_of_left=True)
    the_right_button_ends_a_stroke(page, lets_go_of_left=False)
    the_right_button_ends_a_spray(page)
    the_drag_then_looks_around(page)
