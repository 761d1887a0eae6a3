#!/usr/bin/env python3
"""On a laptop, each question shows with its cards after any move, wherever you'd scrolled.

In a page test, the page measures the guests' names without their capitals, so it can take a
question that wraps to be a line shorter than it is.
"""
import collections
import random

import chromium

WINDOWS = [(1024, 600), (1024, 768), (1366, 625), (1920, 600)]


def try_a_move(tab, rng):
    """Gives the kind of move that was made, or none if it wasn't allowed."""
    kind = rng.choice(["answer"] * 4 + ["confess", "steer", "reload"])
    if kind == "reload":
        tab.reload()
    elif kind == "answer" and tab.count(".pause"):
        tab.press("c")
        return "carry on"
    elif kind == "answer":
        tab.press(str(rng.choice([1, rng.randint(1, tab.count(".answer"))])))
    else:
        bays = ".bay:has(.plank)" if kind == "confess" else ".bay:has(.gap)"
        if not tab.count(bays):
            return None
        tab.press_enter_in(bays, rng.randrange(tab.count(bays)))
        label = tab.run("() => document.querySelector('dialog .primary:enabled')?.innerText")
        if label in (None, "Admit that it was the chair"):
            tab.press_enter_in("dialog footer button")
            return None
        tab.press_enter_in("dialog .primary")
    return kind


def check(tab, height, where):
    boxes = tab.boxes(".talk .question, .answer, .story")
    assert all(box["top"] > -1 and box["bottom"] < height + 1 for box in boxes), (where, boxes)

    # Any room that's left over goes to what's above the question.
    [page], [cards] = tab.boxes(".app"), tab.boxes(".answers")
    assert page["top"] == 0 or cards["bottom"] > height - 10, (where, page, cards)


checked = collections.Counter()
with chromium.open_tab() as tab:
    for seed, (width, height) in enumerate(WINDOWS, start=2):
        rng = random.Random(seed)
        tab.resize(width, height)
        tab.dine(seed, [])
        while not tab.count(".farewell"):
            tab.run("top => scrollTo(0, top)", rng.choice([0, 2000]))
            kind = try_a_move(tab, rng)
            if kind and tab.count(".answer"):
                check(tab, height, (seed, kind, tab.run("() => localStorage.dinner")))
                checked[kind] += 1

assert len(checked) == 5, checked
