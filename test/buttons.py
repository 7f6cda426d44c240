#!/usr/bin/env python3
"""Holds several mouse buttons at once, at the start of Dripping Lane with seed 1."""
import random
import sys

sys.dont_write_bytecode = True
from chromium import Page


def the_right_button_ends_a_stroke(page, lets_go_of_left):
    page.open(seed=1)
    assert page.text(".stuck dd") == "2,097"
    page.point((70, 31))
    page.down("left")
    page.down("right")
    if lets_go_of_left:
        page.up("left")
    page.point((90, 31))
    for button in list(page.held):
        page.up(button)
    page.wait(1.5)
    assert (page.text(".hauled dd"), page.text(".forecast")) == ("4", None), page.text(".hauled dd")

    # Now that both are up, the left button works as before.
    page.point((70, 31))
    page.down("left")
    page.point((90, 31))
    page.up("left")
    page.wait(1)
    assert int(page.text(".hauled dd")) > 20


def ledger_after_spraying(page, end_spray):
    page.open(seed=1)
    page.press("2")
    page.point((80, 33))
    page.down("left")
    page.wait(0.5)
    end_spray()
    page.wait(1)
    return page.text(".ledger dl")


def the_right_button_ends_a_spray(page):
    let_go = ledger_after_spraying(page, lambda: page.up("left"))
    assert ledger_after_spraying(page, lambda: page.down("right")) == let_go
    assert ledger_after_spraying(page, lambda: None) != let_go


def has_chalk(page):
    page.wait(0.05)
    return page.text(".forecast") is not None


def the_drag_then_looks_around(page):
    page.open(seed=1)
    page.press("p")
    page.point((70, 31))
    page.mouse("mouseWheel", deltaX=0, deltaY=-400)
    for button in ["left", "right"]:
        page.down(button)
    page.point((70, 21))
    for button in ["left", "right"]:
        page.up(button)
    page.press("z")
    assert not has_chalk(page)

    # The fat has come with the pointer, to where the earth was.
    page.press("left")
    assert has_chalk(page)


def no_tool_works_while_another_button_is_down(page):
    """Presses and lets go of the three buttons and Space at random, and drags over the fat."""
    page.open(seed=1)
    page.press("p")
    page.point((70, 31))
    page.press("left")  # This gives the sewer the keyboard.
    names, dice = ["left", "right", "middle", " "], random.Random(1)
    is_looking, column, seen = False, 70, set()

    # It goes on until each of the four has changed with every mix of the others held.
    while len(seen) < 64:
        name = dice.choice([name for name in names if (frozenset(page.held), name) not in seen] or names)
        seen.add((frozenset(page.held), name))
        page.press("1")  # This rubs out the chalk.
        if name in page.held:
            page.up(name)
            is_using = False
        else:
            page.down(name)
            is_looking = is_looking or name in ["right", "middle"]
            is_using = not is_looking

        # Looking around lasts until all the buttons are up.
        is_looking = is_looking and any(name != " " for name in page.held)
        column = 73 if column == 70 else 70
        page.point((column, 31))
        assert has_chalk(page) == is_using, (name, page.held)


with Page() as page:
    the_right_button_ends_a_stroke(page, lets_go_of_left=True)
    the_right_button_ends_a_stroke(page, lets_go_of_left=False)
    the_right_button_ends_a_spray(page)
    the_drag_then_looks_around(page)
    no_tool_works_while_another_button_is_down(page)
