#!/usr/bin/env python3
"""With forced colors, in the dark theme and the light, you can see the doubts and the course."""
import chromium

# How far apart two marks have to be, on average, where black is 0 and white is 1.
PLAIN_TO_SEE = 0.3

# The mean brightness of the middle of each match, in a picture of the window.
MEASURE = """async (png, selector) => {
  const picture = await createImageBitmap(new Blob([Uint8Array.from(atob(png), c => c.charCodeAt())]))
  const pen = new OffscreenCanvas(picture.width, picture.height).getContext("2d")
  pen.drawImage(picture, 0, 0)
  return [...document.querySelectorAll(selector)].map(element => {
    const { x, y, width, height } = element.getBoundingClientRect()
    const { data } = pen.getImageData(x + width / 4, y + 2, width / 2, height - 4)
    const colors = data.filter((_, i) => i % 4 < 3)
    return colors.reduce((sum, color) => sum + color, 0) / colors.length / 255
  })
}"""


def brightnesses(tab, selector):
    tab.run("() => scrollTo(0, 0)")
    return tab.run(MEASURE, tab.send("Page.captureScreenshot")["data"], selector)


def standing_out(tab, theme, selector):
    page = 0 if theme == "dark" else 1
    return [abs(mark - page) > PLAIN_TO_SEE for mark in brightnesses(tab, selector)]


with chromium.open_tab() as tab:
    tab.resize(1280, 800)
    tab.dine(1, [1, 2, 2])
    for theme in ["dark", "light"]:
        tab.set_media("active", theme)
        doubts = standing_out(tab, theme, ".doubts i")
        assert doubts == [False] * 6 + [True] + [False] * 5, (theme, doubts)
        courses = standing_out(tab, theme, ".courses li")
        assert courses == [True, False, False, False, False], (theme, courses)
