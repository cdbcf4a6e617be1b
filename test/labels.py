#!/usr/bin/env python3
"""Reads each piece's label as it's drawn. A page test only sees its text, however much is cut off."""
import itertools
import sys

sys.dont_write_bytecode = True
from support.chromium import open_page

FIRST_ROW = "[aria-label='Cycle 1']"

# The only ink that this leaves is the names'.
NAMES_IN_BLACK = """
    .track { background: #fff }
    .track * { background: none !important; border-color: transparent !important;
               outline: 0 !important; box-shadow: none !important; color: transparent !important }
    .track .face b { color: #000 !important }
"""

# Says of each name and time whether all, some or none of it is inside the boxes that clip it.
LABELS = """row => [...document.querySelectorAll(`${row} .piece:has(b)`)].map(piece => {
    const measure = label => {
        const range = document.createRange()
        range.selectNodeContents(label)
        const text = range.getBoundingClientRect()
        const clips = [label, label.parentElement].map(box => box.getBoundingClientRect())
        const across = Math.min(text.right, ...clips.map(clip => clip.right)) - text.left
        const down = Math.min(text.bottom, ...clips.map(clip => clip.bottom)) - text.top
        const shows = across <= 0 || down <= 0 ? "none" : across > text.width - 0.02 ? "all" : "some"
        return { text: label.textContent, width: text.width, shows }
    }

    const [name, time] = [...piece.querySelectorAll("b, small")].map(measure)
    return { name, time, box: piece.getBoundingClientRect().toJSON() }
})"""


def blots(picture, box):
    """The height of each run of columns that have ink in them, in the page's pixels."""
    heights = [sum(red < 128 for red, _, _ in column) for column in picture.columns(box)]
    return [max(run) / picture.scale for inked, run in itertools.groupby(heights, bool) if inked]


def read_name(picture, piece):
    found = blots(picture, piece["box"])
    if not found:
        return "left out"
    if len(found) >= 3 and max(found[-3:]) < 3:
        return "ends in …"
    return "whole" if piece["name"]["shows"] == "all" else "cut off"


def show(page, pattern):
    page.open(pattern)
    page.add_style(NAMES_IN_BLACK)


def read_row(page, width):
    page.resize(width, scale=3)
    picture = page.picture(f"{FIRST_ROW} .track")
    return [(piece, read_name(picture, piece)) for piece in page.run(LABELS, FIRST_ROW)]


def test_one_sample_is_not_shown_as_another(page):
    show(page, "bd:1 bd:12 bd:1 bd:13 sn bd:12 bd:1 bd:13 bd:1 sn")
    readings = {(piece["name"]["text"], reading) for piece, reading in read_row(page, 390)}
    assert readings == {
        ("bd:1", "whole"), ("bd:12", "ends in …"), ("bd:13", "ends in …"), ("sn", "whole"),
    }, readings
    assert [reading for _, reading in read_row(page, 1280)] == ["whole"] * 10


with open_page() as page:
    test_one_sample_is_not_shown_as_another(page)
