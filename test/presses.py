#!/usr/bin/env python3
"""A press whose release never arrives, as when a menu opens."""
import random
import sys

sys.dont_write_bytecode = True
from support.chromium import open_tab

# These places are in a window of 960 by 600, on day 100.
HAZE, ROCK = (148, 219), (148, 314)
COMET, FAN, EMPTY_SKY = (528, 277), (420, 255), (700, 200)
PANEL = (100, 560)


def go_to_day_100(tab):
    tab.release(EMPTY_SKY)
    tab.visit()
    tab.go_to(100)


def last_day(tab):
    return tab.ask("Number(document.querySelector('.timeline input').max)")


def is_still_the_past(tab):
    return tab.text(".caption").startswith("This is the past.") and last_day(tab) == 135


def a_hovering_mouse_doesnt_paint_and_a_held_one_does(tab):
    go_to_day_100(tab)
    tab.press(HAZE)
    tab.hover(ROCK)
    assert is_still_the_past(tab)

    go_to_day_100(tab)
    tab.press(HAZE)
    tab.drag(ROCK)
    assert last_day(tab) == 100


def a_lost_throw_is_canceled_by_a_hover_or_by_the_next_press(tab):
    for hovers in [True, False]:
        go_to_day_100(tab)
        tab.press(COMET)
        assert tab.text(".caption").startswith("Drag the way")
        if hovers:
            tab.hover(EMPTY_SKY)
            assert is_still_the_past(tab)

        tab.click(EMPTY_SKY)
        assert is_still_the_past(tab)


def screen(tab):
    return tab.ask("document.querySelector('main').innerText"), last_day(tab)


def near(place, reach, rng):
    return tuple(middle + rng.randint(-reach, reach) for middle in place)


def draw_drag(start, rng):
    """Where a press is dragged to. A stroke keeps to the haze, so that any paint shows."""
    return near(start, 5 if start == HAZE else rng.choice([0, 40]), rng)


def draw_hover(rng):
    return near(rng.choice([ROCK, COMET, FAN, EMPTY_SKY, PANEL]), 15, rng)


def a_lost_press_is_like_one_that_ended_with_no_throw(tab, start, rng):
    end = draw_drag(start, rng)
    steps = [(tab.hover, draw_hover(rng)) for _ in range(rng.randint(0, 2))]
    for _ in range(2):
        place = near(HAZE, 5, rng) if start == HAZE and not steps else near(rng.choice([FAN, EMPTY_SKY]), 15, rng)
        steps += [(tab.click, place, rng.choice(["left", "right"])), (tab.hover, draw_hover(rng))]

    def screens(is_lost):
        go_to_day_100(tab)
        tab.press(start)
        tab.drag(end)
        if not is_lost:
            # A comet that's let go where it was caught isn't thrown.
            last = start if start == COMET else end
            tab.drag(last)
            tab.release(last)

        return [step(*arguments) or screen(tab) for step, *arguments in steps]

    lost = screens(is_lost=True)
    assert lost == screens(is_lost=False) and last_day(tab) == 135, (start, end, steps)


def a_hovering_mouse_makes_no_difference_to_a_finger(tab, start, rng):
    end = draw_drag(start, rng)

    def screen_after(hovers):
        go_to_day_100(tab)
        tab.finger("Start", start)
        tab.finger("Move", end)
        for place in hovers:
            tab.hover(place)

        tab.finger("End")
        return screen(tab)

    hovers = [draw_hover(rng), near(FAN, 30, rng)]
    assert screen_after(hovers) == screen_after([]), (start, end, hovers)


with open_tab() as tab:
    tab.resize(960, 600)
    a_hovering_mouse_doesnt_paint_and_a_held_one_does(tab)
    a_lost_throw_is_canceled_by_a_hover_or_by_the_next_press(tab)
    draws = random.Random(1)
    for start in [HAZE, COMET, FAN] * 6:
        a_lost_press_is_like_one_that_ended_with_no_throw(tab, start, draws)
        a_hovering_mouse_makes_no_difference_to_a_finger(tab, start, draws)
