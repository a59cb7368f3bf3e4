#!/usr/bin/env python3
"""The controls, when the browser's default font size isn't the usual 16."""
import random
import sys
from collections import namedtuple

sys.dont_write_bytecode = True
from support.chromium import open_tab

FAN = (420, 255)


class Box(namedtuple("Box", "left top right bottom")):
    def holds(self, other):
        return self.left <= other.left and other.right <= self.right and self.top <= other.top and other.bottom <= self.bottom

    def overlaps(self, other):
        return self.left < other.right and other.left < self.right and self.top < other.bottom and other.top < self.bottom


def boxes(tab, selector):
    found = tab.ask(f"[...document.querySelectorAll({selector!r})].map(part => part.getBoundingClientRect().toJSON())")
    assert found, selector
    return [Box(*(round(box[side], 1) for side in Box._fields)) for box in found]


def are_apart(parts):
    return not any(part.overlaps(other) for k, part in enumerate(parts) for other in parts[:k])


def open_day_100(tab, font_size, has_touch_screen=False):
    tab.call("Page.setFontSizes", fontSizes={"standard": font_size})
    tab.call("Emulation.setTouchEmulationEnabled", enabled=has_touch_screen)
    tab.resize(1920, 1080)
    tab.visit()
    tab.go_to(100)
    assert tab.ask("getComputedStyle(document.documentElement).fontSize") == f"{font_size}px"
    assert tab.ask("matchMedia('(pointer: coarse)').matches") == has_touch_screen


def readout_lines(tab):
    return tab.ask("""{
      const words = new Range()
      words.selectNodeContents(document.querySelector('.readout'))
      return new Set([...words.getClientRects()].map(line => line.top)).size
    }""")


def expect_to_fit(tab, width, height):
    tab.resize(width, height)
    cells, panels = boxes(tab, "header, .close-up, .panel, .clearing"), boxes(tab, ".panel")
    assert all(Box(0, 0, width, height).holds(cell) for cell in cells) and are_apart(cells), (width, height, cells)

    # That's more room than on the phones where app.tests follows the comet.
    [clearing] = boxes(tab, ".clearing")
    assert clearing.right - clearing.left >= 400 and clearing.bottom - clearing.top >= 200, (width, height, clearing)

    parts = boxes(tab, ".panel button, .panel input, .mass div, .readout")
    assert all(any(panel.holds(part) for panel in panels) for part in parts) and are_apart(parts), (width, height, parts)

    [slider] = boxes(tab, ".timeline input")
    assert slider.right - slider.left >= 300 and readout_lines(tab) == 1, (width, height, slider)


def the_timeline_holds_its_words_and_a_long_slider_in_large_type(tab):
    open_day_100(tab, 24)
    assert tab.text(".readout") == "Day 100 · 0.60 AU" and tab.text(".timeline button") == "Now"
    expect_to_fit(tab, 1280, 720)
    expect_to_fit(tab, 1366, 650)


def the_controls_fit_any_window_of_1280_by_650_or_more(tab, font_size, has_touch_screen, rng):
    open_day_100(tab, font_size, has_touch_screen)
    tab.click(FAN)
    assert "Watch it leave" in tab.text(".timeline")
    for spread in [0, 60, 60, 200, 200, 400, 400, 800, 800, 1500]:
        expect_to_fit(tab, 1280 + rng.randint(0, spread), 650 + rng.randint(0, spread))


with open_tab() as tab:
    the_timeline_holds_its_words_and_a_long_slider_in_large_type(tab)
    draws = random.Random(1)
    for size in [9, 12, 16, 18, 20, 22, 24]:
        for is_touched in [False, True]:
            print(f"font size {size}, touch screen: {is_touched}")
            the_controls_fit_any_window_of_1280_by_650_or_more(tab, size, is_touched, draws)
