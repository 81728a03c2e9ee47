#!/usr/bin/env python3
"""Pinches and drags the page at random, before and during a climb."""
import random
import sys

sys.dont_write_bytecode = True
from helpers.chromium import CONTROLS, open_page


def pinch_and_drag(page, rng):
    page.spread(rng.uniform(150, 240), rng.uniform(20, 780), reach=rng.uniform(70, 145))
    page.slide([(195, 400)], [(rng.uniform(0, 390), rng.uniform(200, 600))])


def pinch_anywhere(page):
    """However the page has been enlarged and dragged, the climb looks and works as it did before."""
    rng = random.Random(1)
    page.visit("/")
    page.tap(".title button")
    parts = f"canvas, {CONTROLS}"
    plain = page.boxes(parts)
    enlarged = 0
    for place in ["title", "climb", "menu"] * 4:
        page.visit("/")
        if place != "title":
            page.tap(".title button")
        if place == "menu":
            page.tap("[aria-label=Pause]")
        pinch_and_drag(page, rng)
        enlarged += page.zoom() > 1.05

        # The main button has the focus, even if it's off the screen.
        if place != "climb":
            page.press("Enter", 13)
        page.wait_for(".pad")
        page.settle()
        for box, was in zip(page.boxes(parts), plain, strict=True):
            assert all(abs(a - b) < 0.5 for a, b in zip(box, was)), f"after the {place}, {was} is at {box}"

        for button in [".steering span:first-child", ".steering span:last-child", ".actions .does-jump"]:
            page.touch("touchStart", page.middle(button))
            page.wait_for(f"{button}.held")
            page.touch("touchEnd")
        page.tap("[aria-label=Pause]")
        page.wait_for(".pause")

    assert enlarged >= 4, "too few of the pinches enlarged the page"


with open_page() as page:
    pinch_anywhere(page)
