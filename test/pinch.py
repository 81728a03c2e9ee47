#!/usr/bin/env python3
"""A pinch must never leave a climb without its controls."""
import itertools
import random
import sys

sys.dont_write_bytecode = True
from helpers.chromium import open_page

CONTROLS = ".buttons button, .steering span, .actions button"


def spread(page, x, y, reach=85):
    page.slide([(x - 40, y), (x + 40, y)], [(x - reach, y), (x + reach, y)])


def expect_controls_in_view(page):
    boxes = page.boxes(CONTROLS)
    lost = [box for box in boxes if box[0] < 0 or box[1] < 0 or box[2] > 390 or box[3] > 800]
    assert len(boxes) == 7 and not lost, f"these controls are off the screen: {lost}"


def pinch_the_pause_menu(page):
    page.visit("/")
    page.tap(".title button")
    page.tap("[aria-label=Pause]")
    spread(page, 150, 450)
    assert page.zoom() > 1.2, "the menu can be enlarged"
    page.tap(".pause .primary")
    page.wait_for(".pad")
    expect_controls_in_view(page)


def pinch_the_title(page):
    page.visit("/")
    spread(page, 150, 200)
    assert page.zoom() > 1.2, "the title can be enlarged"
    page.tap(".title button")
    page.wait_for(".pad")
    expect_controls_in_view(page)


def pinch_and_drag(page, rng):
    spread(page, rng.uniform(150, 240), rng.uniform(20, 780), reach=rng.uniform(70, 145))
    page.slide([(195, 400)], [(rng.uniform(0, 390), rng.uniform(200, 600))])


def pinch_anywhere(page):
    """However the page has been enlarged and dragged, the climb looks and works as it did before."""
    rng = random.Random(1)
    page.visit("/")
    page.tap(".title button")
    parts = f"canvas, {CONTROLS}"
    plain = page.boxes(parts)
    enlarged = 0
    for place in ["title", "climb", "menu"] * 4:
        page.visit("/")
        if place != "title":
            page.tap(".title button")
        if place == "menu":
            page.tap("[aria-label=Pause]")
        pinch_and_drag(page, rng)
        enlarged += page.zoom() > 1.05

        # The main button has the focus, even if it's off the screen.
        if place != "climb":
            page.press("Enter", 13)
        page.wait_for(".pad")
        page.settle()
        for box, was in zip(page.boxes(parts), plain, strict=True):
            assert all(abs(a - b) < 0.5 for a, b in zip(box, was)), f"after the {place}, {was} is at {box}"

        for button in [".steering span:first-child", ".steering span:last-child", ".actions .does-jump"]:
            page.touch("touchStart", page.middle(button))
            page.wait_for(f"{button}.held")
            page.touch("touchEnd")
        page.tap("[aria-label=Pause]")
        page.wait_for(".pause")

    assert enlarged >= 4, "too few of the pinches enlarged the page"


def pinch_back_over_the_tower(page):
    """Outside a climb, a pinch undoes the zoom even where only the canvas is under the fingers."""
    page.visit("/")
    spread(page, 195, 400, reach=120)
    for _ in range(3):
        page.slide([(195, 390)], [(195, 10)])
    assert page.zoom() > 1.5 and page.boxes(".title")[0][3] < 700
    page.slide([(20, 750), (370, 750)], [(175, 750), (215, 750)])
    assert page.zoom() == 1, "the page can't be shrunk back"


def slide_two_thumbs(page):
    page.visit("/")
    page.tap(".title button")
    middles = [((left + right) / 2, (top + bottom) / 2) for left, top, right, bottom in page.boxes(CONTROLS)]
    for pair in itertools.combinations(middles, 2):
        page.slide(pair, [(195, 400), (195, 410)])
        page.slide(pair, [(5, 795), (385, 150)])
        assert page.zoom() == 1, f"thumbs at {pair} zoomed the page"


with open_page() as page:
    pinch_the_pause_menu(page)
    pinch_the_title(page)
    pinch_anywhere(page)
    pinch_back_over_the_tower(page)
    slide_two_thumbs(page)
