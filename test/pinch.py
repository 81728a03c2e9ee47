#!/usr/bin/env python3
"""A pinch must never leave a climb without its controls."""
import sys

sys.dont_write_bytecode = True
from helpers.chromium import open_page

CONTROLS = ".buttons button, .steering span, .actions button"


def spread(page, x, y, reach=85):
    page.slide([(x - 40, y), (x + 40, y)], [(x - reach, y), (x + reach, y)])


def expect_controls_in_view(page):
    boxes = page.boxes(CONTROLS)
    lost = [box for box in boxes if box[0] < 0 or box[1] < 0 or box[2] > 390 or box[3] > 800]
    assert len(boxes) == 7 and not lost, f"these controls are off the screen: {lost}"


def pinch_the_pause_menu(page):
    page.visit("/")
    page.tap(".title button")
    page.tap("[aria-label=Pause]")
    spread(page, 150, 450)
    assert page.zoom() > 1.2, "the menu can be enlarged"
    page.tap(".pause .primary")
    page.wait_for(".pad")
    expect_controls_in_view(page)


def pinch_the_title(page):
    page.visit("/")
    spread(page, 150, 200)
    assert page.zoom() > 1.2, "the title can be enlarged"
    page.tap(".title button")
    page.wait_for(".pad")
    expect_controls_in_view(page)


with open_page() as page:
    pinch_the_pause_menu(page)
    pinch_the_title(page)
