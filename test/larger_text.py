#!/usr/bin/env python3
"""With larger text, all four guests show in full in "Who knows what"."""
import chromium

# Whatever is cut off by the panel, spills out of its cell, or has to be scrolled to sideways.
FIND_FAULTS = """() => {
  const panel = document.querySelector(".sheet").getBoundingClientRect()
  return [...document.querySelectorAll("html, .sheet, .sheet :is(div, th, td, td span)")]
    .filter(part => {
      const { left, right } = part.getBoundingClientRect()
      const is_cut_off = part.closest("th, td") && (left < panel.left || right > panel.right)
      return is_cut_off || part.scrollWidth > part.clientWidth
    })
    .map(part => `${part.localName}: ${part.textContent.slice(0, 20)}`)
}"""


def open_the_table(tab, seed, numbers):
    tab.dine(seed, numbers)
    tab.click("[role=tab]:nth-child(2)")
    assert tab.count(".sheet th") == 5


def faults(tab, font_size, width):
    tab.send("Page.setFontSizes", fontSizes={"standard": font_size})
    tab.resize(width, 600)
    assert tab.run("() => getComputedStyle(document.documentElement).fontSize") == f"{font_size}px"
    return tab.run(FIND_FAULTS)


with chromium.open_tab() as tab:
    open_the_table(tab, 1, [1, 2, 1, 2, 3])
    failed = [case for case in [(24, 1024), (24, 1280), (20, 360), (20, 1150)] if faults(tab, *case)]
    assert not failed, failed
