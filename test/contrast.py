#!/usr/bin/env python3
"""Every icon of the title and the climb has to stand out from what's behind it, in any theme."""
import sys

sys.dont_write_bytecode = True
from helpers.chromium import open_page

LEAST_CONTRAST = 3
PINK = [255, 122, 209]
THEMES = [(forced, scheme) for forced in ["none", "active"] for scheme in ["light", "dark"]]


def pixels(page, box):
    """The red, green and blue of each pixel in a box, enlarged so that a thin line is solid."""
    left, top, right, bottom = box
    clip = {"x": left, "y": top, "width": right - left, "height": bottom - top, "scale": 3}
    picture = page.call("Page.captureScreenshot", clip=clip)["data"]
    rgba = page.ask(f"""(async () => {{
      const bitmap = await createImageBitmap(new Blob([Uint8Array.from(atob("{picture}"), c => c.charCodeAt(0))]))
      const pen = new OffscreenCanvas(bitmap.width, bitmap.height).getContext("2d")
      pen.drawImage(bitmap, 0, 0)
      return [...pen.getImageData(0, 0, bitmap.width, bitmap.height).data]
    }})()""")
    return [rgba[at:at + 3] for at in range(0, len(rgba), 4)]


def contrast(one, other):
    """The ratio that WCAG defines."""
    def luminance(color):
        red, green, blue = (part / 3294.6 if part <= 10 else ((part / 255 + 0.055) / 1.055) ** 2.4 for part in color)
        return 0.2126 * red + 0.7152 * green + 0.0722 * blue

    darker, lighter = sorted([luminance(one), luminance(other)])
    return (lighter + 0.05) / (darker + 0.05)


def expect_to_stand_out(page, selector, theme):
    """Compares each match with what's behind it, and expects a twentieth of its box to stand out."""
    boxes = page.boxes(selector)
    assert boxes
    shown = [pixels(page, box) for box in boxes]
    page.ask(f"document.querySelectorAll('{selector}').forEach(icon => icon.style.opacity = 0)")
    for box, icon in zip(boxes, shown):
        ratios = sorted(map(contrast, icon, pixels(page, box)), reverse=True)
        ratio = ratios[len(ratios) // 20]
        assert ratio >= LEAST_CONTRAST, f"in {theme}, `{selector}` at {box} has a contrast of {ratio:.1f}"
    page.ask(f"document.querySelectorAll('{selector}').forEach(icon => icon.style.opacity = '')")


def open_title(page, theme):
    page.visit("/?tower=2")
    forced, scheme = theme
    page.call("Emulation.setEmulatedMedia", features=[
        {"name": "forced-colors", "value": forced},
        {"name": "prefers-color-scheme", "value": scheme},
    ])
    page.settle()


def walk_until_the_arrow_shows(page):
    page.tap(".title button")
    page.touch("touchStart", page.middle(".steering span:first-child"))
    page.wait_for(".arrow.to-right")
    page.touch("touchEnd")
    page.settle()


def freeze(page):
    """Stops the water, so that two pictures differ only by what has been hidden."""
    page.ask("""new Promise(done => {
      const request = requestAnimationFrame.bind(window)
      window.requestAnimationFrame = () => 0
      request(() => request(done))
    })""")


with open_page() as page:
    for theme in THEMES:
        open_title(page, theme)
        freeze(page)
        expect_to_stand_out(page, "svg", theme)

        open_title(page, theme)
        walk_until_the_arrow_shows(page)
        freeze(page)
        expect_to_stand_out(page, "svg", theme)
        if theme[0] == "none":
            assert PINK in pixels(page, *page.boxes(".arrow"))
