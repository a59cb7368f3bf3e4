#!/usr/bin/env python3
"""A press whose release never arrives, as when a menu opens."""
import sys

sys.dont_write_bytecode = True
from support.chromium import open_tab

# These places are in a window of 960 by 600, on day 100.
HAZE, ROCK = (148, 219), (148, 314)
COMET, EMPTY_SKY = (528, 277), (700, 200)


def go_to_day_100(tab):
    tab.release(EMPTY_SKY)
    tab.visit()
    tab.go_to(100)


def last_day(tab):
    return tab.ask("Number(document.querySelector('.timeline input').max)")


def is_still_the_past(tab):
    return tab.text(".caption").startswith("This is the past.") and last_day(tab) == 135


def a_hovering_mouse_doesnt_paint_and_a_held_one_does(tab):
    go_to_day_100(tab)
    tab.press(HAZE)
    tab.hover(ROCK)
    assert is_still_the_past(tab)

    go_to_day_100(tab)
    tab.press(HAZE)
    tab.drag(ROCK)
    assert last_day(tab) == 100


def a_lost_throw_is_canceled_by_a_hover_or_by_the_next_press(tab):
    for hovers in [True, False]:
        go_to_day_100(tab)
        tab.press(COMET)
        assert tab.text(".caption").startswith("Drag the way")
        if hovers:
            tab.hover(EMPTY_SKY)
            assert is_still_the_past(tab)

        tab.click(EMPTY_SKY)
        assert is_still_the_past(tab)


with open_tab() as tab:
    tab.resize(960, 600)
    a_hovering_mouse_doesnt_paint_and_a_held_one_does(tab)
    a_lost_throw_is_canceled_by_a_hover_or_by_the_next_press(tab)
