#!/usr/bin/env python3
"""With forced colors, in the dark theme and the light, nothing that the page shows is lost."""
import collections
import itertools

import chromium

# How far apart two marks have to be, on average, where black is 0 and white is 1.
PLAIN_TO_SEE = 0.3

# The mean brightness of the middle of each match, in a picture of the window.
MEASURE = """async (png, selector) => {
  const picture = await createImageBitmap(new Blob([Uint8Array.from(atob(png), c => c.charCodeAt())]))
  const pen = new OffscreenCanvas(picture.width, picture.height).getContext("2d")
  pen.drawImage(picture, 0, 0)
  return [...document.querySelectorAll(selector)].map(element => {
    const { x, y, width, height } = element.getBoundingClientRect()
    if (width < 2 || height < 5) return 0
    const { data } = pen.getImageData(x + width / 4, y + 2, width / 2, height - 4)
    let sum = 0
    for (let i = 0; i < data.length; i += 4) sum += (data[i] + data[i + 1] + data[i + 2]) / 3
    return sum / (data.length / 4) / 255
  })
}"""

# What each match is and says, and the color behind it, which forced colors take away.
DESCRIBE = """selector => [...document.querySelectorAll(selector)].map(element => [
  `${element.parentElement.className} > ${element.localName}: ${element.textContent}`,
  getComputedStyle(element).backgroundColor,
])"""


def brightnesses(tab, selector):
    tab.run("() => scrollTo(0, 0)")
    picture = tab.send("Page.captureScreenshot", optimizeForSpeed=True)
    return tab.run(MEASURE, picture["data"], selector)


def standing_out(tab, theme, selector):
    page = 0 if theme == "dark" else 1
    return [abs(mark - page) > PLAIN_TO_SEE for mark in brightnesses(tab, selector)]


def check_a_first_doubt(tab, theme):
    tab.dine(1, [1, 2, 2])
    tab.set_media("active", theme)
    doubts = standing_out(tab, theme, ".doubts i")
    assert doubts == [False] * 6 + [True] + [False] * 5, (theme, doubts)
    courses = standing_out(tab, theme, ".courses li")
    assert courses == [True, False, False, False, False], (theme, courses)


def check_a_whole_dinner(tab, theme):
    """Wherever only its background tells one state of a thing from another, they still differ."""
    everything = ".app :not(svg, svg *)"
    looks = collections.defaultdict(set)
    tab.dine(1, [])
    while True:
        tab.set_media()
        ordinary = tab.run(DESCRIBE, everything)
        tab.set_media("active", theme)
        for (thing, background), forced in zip(ordinary, brightnesses(tab, everything), strict=True):
            looks[thing].add((background, forced))
        if tab.count(".farewell"):
            break
        tab.press("c" if tab.count(".pause") else "1")

    lost = {
        thing
        for thing, seen in looks.items()
        for (background, forced), (other, other_forced) in itertools.combinations(seen, 2)
        if background != other and abs(forced - other_forced) < PLAIN_TO_SEE
    }
    assert not lost, (theme, sorted(lost))


def check_the_chairs_caption(tab, theme):
    """It's part of a picture, so the browser leaves its color, but not the sky behind it."""
    tab.dine(1, [])
    tab.set_media("active", theme)
    fill = tab.run("() => getComputedStyle(document.querySelector('.culprit text')).fill")
    assert fill == tab.run("() => getComputedStyle(document.body).color"), (theme, fill)


with chromium.open_tab() as tab:
    tab.resize(1024, 1100)
    for check in [check_a_whole_dinner, check_a_first_doubt, check_the_chairs_caption]:
        for theme in ["dark", "light"]:
            check(tab, theme)
