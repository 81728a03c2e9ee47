#!/usr/bin/env python3
"""A pinch must never leave a climb without its controls."""
import itertools
import sys

sys.dont_write_bytecode = True
from helpers.chromium import CONTROLS, open_page


def expect_controls_in_view(page):
    boxes = page.boxes(CONTROLS)
    lost = [box for box in boxes if box[0] < 0 or box[1] < 0 or box[2] > 390 or box[3] > 800]
    assert len(boxes) == 7 and not lost, f"these controls are off the screen: {lost}"


def pinch_the_pause_menu(page):
    page.visit("/")
    page.tap(".title button")
    page.tap("[aria-label=Pause]")
    page.spread(150, 450)
    assert page.zoom() > 1.2, "the menu can be enlarged"
    page.tap(".pause .primary")
    page.wait_for(".pad")
    expect_controls_in_view(page)


def pinch_the_title(page):
    page.visit("/")
    page.spread(150, 200)
    assert page.zoom() > 1.2, "the title can be enlarged"
    page.tap(".title button")
    page.wait_for(".pad")
    expect_controls_in_view(page)


def pinch_back_over_the_tower(page):
    """Outside a climb, a pinch undoes the zoom even where only the canvas is under the fingers."""
    page.visit("/")
    page.spread(195, 400, reach=120)
    for _ in range(3):
        page.slide([(195, 390)], [(195, 10)])
    assert page.zoom() > 1.5 and page.boxes(".title")[0][3] < 700
    page.slide([(20, 750), (370, 750)], [(175, 750), (215, 750)])
    assert page.zoom() == 1, "the page can't be shrunk back"


def slide_two_thumbs(page):
    page.visit("/")
    page.tap(".title button")
    middles = [((left + right) / 2, (top + bottom) / 2) for left, top, right, bottom in page.boxes(CONTROLS)]
    for pair in itertools.combinations(middles, 2):
        page.slide(pair, [(195, 400), (195, 410)])
        page.slide(pair, [(5, 795), (385, 150)])
        assert page.zoom() == 1, f"thumbs at {pair} zoomed the page"


with open_page() as page:
    pinch_the_pause_menu(page)
    pinch_the_title(page)
    pinch_back_over_the_tower(page)
    slide_two_thumbs(page)
