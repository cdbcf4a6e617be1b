#!/usr/bin/env python3
"""Reads each piece's label as it's drawn. A page test only sees its text, however much is cut off."""
import itertools
import sys

sys.dont_write_bytecode = True
from support.chromium import run_tests

FIRST_ROW, SECOND_ROW = "[aria-label='Cycle 1']", "[aria-label='Cycle 2']"

# In pixels. rows.css leaves the name off a narrower piece, even if it would fit.
NARROWEST_NAMED_PIECE = 20

# The most of a piece's width that rows.css may keep from its name, in pixels: the name's margin, a
# border on each side, and the gap before the next piece.
MARGIN, BORDER, GAP = 7, 2, 2
ROOM_ROUND_A_NAME = MARGIN + 2 * BORDER + GAP

# In ems. An ellipsis is no taller than a dot, and most of a letter wide, which a lone dot isn't.
TALLEST_DOT, NARROWEST_ELLIPSIS = 0.25, 0.45

# Ink is whatever is nearer to black than to white.
MID_GRAY = 128

# This keeps the rows in the window, and the only ink that it leaves in them is the names'.
NAMES_IN_BLACK = """
    .desk, .summary { display: none !important }
    body { background: #fff !important }
    .track * {
        background: none !important; border-color: transparent !important; outline: 0 !important;
        box-shadow: none !important; color: transparent !important;
    }
    .track .face b { color: #000 !important }
"""

# Says of each name and time whether all, some or none of it is inside the boxes that clip it.
LABELS = """row => [...document.querySelectorAll(`${row} .piece:has(b)`)].map(piece => {
    const measure = label => {
        const range = document.createRange()
        range.selectNodeContents(label)
        const text = range.getBoundingClientRect()
        const face = label.parentElement
        const { left, top } = face.getBoundingClientRect()
        const inside = new DOMRect(
            left + face.clientLeft, top + face.clientTop, face.clientWidth + 0.5, face.clientHeight)
        const clips = [text, label.getBoundingClientRect(), inside]
        const shown = (low, high) =>
            Math.min(...clips.map(clip => clip[high])) - Math.max(...clips.map(clip => clip[low]))
        const across = shown("left", "right"), down = shown("top", "bottom")
        const isAll = across > text.width - 0.02 && down > text.height - 0.5
        return {
            text: label.textContent,
            width: text.width,
            size: parseFloat(getComputedStyle(label).fontSize),
            shows: across <= 0 || down <= 0 ? "none" : isAll ? "all" : "some",
        }
    }

    const [name, time] = [...piece.querySelectorAll("b, small")].map(measure)
    return { name, time, box: piece.getBoundingClientRect().toJSON() }
})"""


def read_name(picture, piece):
    ink = [
        (x, y)
        for x, column in enumerate(picture.columns(piece["box"]))
        for y, (red, _, _) in enumerate(column)
        if red < MID_GRAY
    ]

    if not ink:
        return "left out"

    # An ellipsis is about a letter's width of ink that's all too low to be a letter.
    em = piece["name"]["size"] * picture.scale
    end, floor = max(ink)
    last_tall = max((x for x, y in ink if abs(y - floor) > TALLEST_DOT * em), default=-1)
    if end - min((x for x, _ in ink if x > last_tall), default=end) > NARROWEST_ELLIPSIS * em:
        return "ends in …"
    return "whole" if piece["name"]["shows"] == "all" else "cut off"


def show(page, pattern):
    page.open(pattern)
    page.add_style(NAMES_IN_BLACK)


def read_row(page, width, row=FIRST_ROW):
    page.resize(width, scale=3)
    picture = page.picture(f"{row} .track")
    return [(piece, read_name(picture, piece)) for piece in page.run(LABELS, row)]


def test_one_sample_is_not_shown_as_another(page):
    show(page, "bd:1 bd:12 bd:1 bd:13 sn bd:12 bd:1 bd:13 bd:1 sn")
    readings = {(piece["name"]["text"], reading) for piece, reading in read_row(page, 390)}
    assert readings == {
        ("bd:1", "whole"), ("bd:12", "ends in …"), ("bd:13", "ends in …"), ("sn", "whole"),
    }, readings
    assert [reading for _, reading in read_row(page, 1280)] == ["whole"] * 10


def test_no_label_is_cut_off_at_any_width(page):
    growing = " ".join(f"NAME@{shares}" for shares in range(3, 12))
    lines = [
        # Names of several lengths, and with wide letters, on hits that coincide.
        *(f"{growing}, {growing}".replace("NAME", name) for name in ["a", "bd:12", "ǄǄ", "c'maj7sus4"]),
        # Held pieces, which have less room inside their borders.
        " ".join(f"<sn:12@2>@{shares}" for shares in range(3, 12)),
        # The thinnest lanes, where an umlaut or an underscore could be cut off.
        "<Ä_b@2>, Ä_b, a, b, c",
        # Starts whose fractions have many digits.
        "[~ [~ a@1998]@1996] [~ [~ bd@990]@996] [~ [~ bd:12@1992]@1986]",
    ]

    faults, seen = set(), set()
    for line, root_size in itertools.product(lines, [16, 24]):
        show(page, line)
        page.add_style(f"html {{ font-size: {root_size}px }}")
        row = SECOND_ROW if "<" in line else FIRST_ROW
        for width in [280, 390, 470, 700, 1280]:
            for piece, reading in read_row(page, width, row):
                name, time, room = piece["name"], piece["time"], piece["box"]["width"]
                seen |= {reading, time["shows"]}
                if reading == "cut off":
                    faults.add(f"{name['text']} is cut off")
                if time["shows"] == "some":
                    faults.add(f"{time['text']} is cut off")
                needed = max(NARROWEST_NAMED_PIECE, name["width"] + ROOM_ROUND_A_NAME)
                if reading != "whole" and room >= needed:
                    faults.add(f"{name['text']} isn't whole, though there's room")

    assert not faults, sorted(faults)
    assert seen == {"whole", "ends in …", "left out", "all", "none"}, seen


run_tests(
    test_one_sample_is_not_shown_as_another,
    test_no_label_is_cut_off_at_any_width,
)
