#!/usr/bin/env python3
"""With larger text, all four guests show in full in "Who knows what"."""
import chromium

# The layout changes after 900 and after 1100, and the rest are spread between.
WIDTHS = [360, 375, 390, 412, 440, 480, 600, 900, 901, 960, 1024, 1100, 1101, 1150, 1280, 1920]

# Whatever is cut off by the panel, spills out of its cell, has to be scrolled to sideways, or
# fits only because it hasn't grown with the font.
FIND_FAULTS = """font_size => {
  const panel = document.querySelector(".sheet").getBoundingClientRect()
  const parts = "html, [role=tablist], .sheet, .sheet :is(div, th, td, td span)"
  return [...document.querySelectorAll(parts)]
    .filter(part => {
      const { left, right } = part.getBoundingClientRect()
      const is_cut_off = part.closest("th, td") && (left < panel.left || right > panel.right)
      const is_shrunk = parseFloat(getComputedStyle(part).fontSize) < 0.75 * font_size
      return is_cut_off || is_shrunk || part.scrollWidth > part.clientWidth
    })
    .map(part => `${part.localName}: ${part.textContent.slice(0, 20)}`)
}"""


def check_the_limits(tab, seed, numbers):
    tab.dine(seed, numbers)
    tab.click("[role=tab]:nth-child(2)")
    assert tab.count(".sheet th") == 5
    failed = {}
    for font_size in range(16, 25):
        tab.send("Page.setFontSizes", fontSizes={"standard": font_size})
        for width in WIDTHS:
            if font_size <= 20 or width >= 1024:
                tab.resize(width, 600)
                if faults := tab.run(FIND_FAULTS, font_size):
                    failed[font_size, width] = faults

    assert not failed, (seed, list(failed), next(iter(failed.values())))


with chromium.open_tab() as tab:
    # A whole dinner's table scrolls, and has doubts in every column and the longest words.
    check_the_limits(tab, 2, [2, 1, 1, 1, 3] + [1] * 12)
    check_the_limits(tab, 1, [1, 2, 1, 2, 3])

    # The look has larger text still on a touch screen, which has no scrollbars.
    tab.send("Emulation.setTouchEmulationEnabled", enabled=True)
    tab.send("Emulation.setScrollbarsHidden", hidden=True)
    check_the_limits(tab, 2, [2, 1, 1, 1, 3] + [1] * 12)
