#!/usr/bin/env python3
"""Looks at the page with high-contrast colors forced, which a page test can't turn on."""
import sys

sys.dont_write_bytecode = True
from support.chromium import run_tests

GROUNDS = {"light": (255, 255, 255), "dark": (0, 0, 0)}
LINE = "bd [~ bd] <sn [sn cp]> ~, hh(5,8), c/2"

# These are shares of a box that are inked. A solid shape has nearly all, but for its soft edges.
SOLID = 0.8
# A box with a background has over half, which an outline and letters never come to.
FILLED = 0.5
# A strip along an edge has about half, if there's only a thin line there. Half of that allows for
# round corners, and for a line that falls between pixels.
OUTLINED = 0.25
# A dashed outline is very little of a whole piece, but more than none.
TRACE = 0.01
# Two kinds of piece can be told apart if they differ by this much.
CLEAR_DIFFERENCE = 0.1

# This many pixels into a piece, its label has ended, and there's only its fill.
PAST_THE_LABEL = 150


def brightness(color):
    red, green, blue = ((part / 255) ** 2.2 for part in color)
    return 0.2126 * red + 0.7152 * green + 0.0722 * blue + 0.05


def stands_out(color, other):
    """Whether there's the contrast of 3 to 1 that WCAG asks of a drawing."""
    dark, light = sorted(map(brightness, [color, other]))
    return light >= 3 * dark


def inked_share(scheme, picture, box):
    colors = [color for column in picture.columns(box) for color in column]
    return sum(stands_out(color, GROUNDS[scheme]) for color in colors) / len(colors)


def strip(box, left, right):
    return {**box, "left": left, "right": right}


def in_cycle(number, selector):
    return f"[aria-label='Cycle {number}'] {selector}"


def test_markers_and_the_ends_of_hits_are_drawn(page):
    for scheme in GROUNDS:
        page.open(LINE, scheme)
        picture = page.picture(".rows", margin=8)
        for cycle, marked in [(1, [0, 3]), (2, [0, 3, 5])]:
            [track] = page.boxes(in_cycle(cycle, ".track"))
            found = []
            for eighth in range(8):
                x, y = track["left"] + track["width"] * eighth / 8 + 1, track["top"] - 7
                diamond = {"left": x - 3, "right": x + 3, "top": y - 1, "bottom": y + 1}
                if inked_share(scheme, picture, diamond) > SOLID:
                    found.append(eighth)
            assert found == marked, f"{scheme}: cycle {cycle} has markers at eighths {found}"

        for hit in page.boxes(".hit .face"):
            for edge in [hit["left"], hit["right"] - 2]:
                end = strip(hit, edge, edge + 2)
                assert inked_share(scheme, picture, end) > OUTLINED, (scheme, hit)


def test_hits_held_pieces_and_rests_differ(page):
    for scheme in GROUNDS:
        page.open("~ a, a/2 a", scheme)
        picture = page.picture(".rows")
        shares = []
        for kind in ["rest", "held", "hit"]:
            face = page.boxes(in_cycle(2, f".{kind} .face"))[0]
            fill = strip(face, face["left"] + PAST_THE_LABEL, face["right"])
            shares.append(inked_share(scheme, picture, fill))
        rest, held, hit = shares
        assert TRACE < rest < held - CLEAR_DIFFERENCE, (scheme, shares)
        assert held < hit - CLEAR_DIFFERENCE, (scheme, shares)


def marked_text(page, scheme):
    """The words and signs that have more ink than letters alone would."""
    picture = page.picture(".colored")
    texts = page.run("() => [...document.querySelectorAll('.colored span')].map(s => s.textContent)")
    return [
        (i, texts[i]) for i, box in enumerate(page.boxes(".colored span"))
        if box["width"] and inked_share(scheme, picture, box) > FILLED
    ]


def test_a_picked_hit_and_a_mistake_are_marked_in_the_text(page):
    for scheme in GROUNDS:
        page.open(LINE, scheme)
        page.click("[aria-label='bd at 3/8 for 1/8 in cycle 1']")
        page.wait_for(".picked")
        found = marked_text(page, scheme)
        assert [text for _, text in found] == ["[", "bd", "]", ",", ","], (scheme, found)
        page.open("bd <sn cp>> hh", scheme)
        assert marked_text(page, scheme) == [(7, ">")], scheme


def test_an_explanation_has_cells_of_which_one_is_lit(page):
    for scheme in GROUNDS:
        page.open("[a [b c] d]*30", scheme)
        picture = page.picture(".ladder")
        for cell in page.boxes(".cell:not(.lit), .bar:has(.lone)"):
            edge = strip(cell, cell["right"] - 2, cell["right"])
            assert inked_share(scheme, picture, edge) > OUTLINED, (scheme, cell)
            assert inked_share(scheme, picture, cell) < FILLED, (scheme, cell)
        for cell in page.boxes(".cell.lit"):
            assert inked_share(scheme, picture, cell) > FILLED, (scheme, cell)


def test_the_playhead_shows_over_a_hit_and_a_rest(page):
    for scheme in GROUNDS:
        page.open("a, ~", scheme)
        page.add_style(".playhead { left: 50% !important } .flash { display: none }")
        page.type("Tempo", "6")
        page.click(".play")
        page.wait_for(".playhead")
        [line] = page.boxes(".playhead")
        picture = page.picture_of(line, margin=8)
        for face in page.boxes(".cycle:has(.playhead) .face"):
            x, y = line["left"], (face["top"] + face["bottom"]) / 2
            across = [picture.color(x + step, y) for step in range(-2, 4)]
            assert any(stands_out(color, picture.color(x - 6, y)) for color in across), (scheme, face)


# Swaps the page for a copy that keeps still, and numbers one element for each way that a class or a
# state is used in the field, the rows and the explanation.
LIST_MARKS = """() => {
    const main = document.querySelector("main")
    main.replaceWith(main.cloneNode(true))
    const marks = new Map()
    const drawn = ":is(.editor, .rows, .ladder), :is(.editor, .rows, .ladder) *"
    for (const [probe, element] of document.querySelectorAll(drawn).entries()) {
        element.dataset.probe = probe
        const states = ["aria-current", "aria-pressed"].filter(s => element.getAttribute(s) == "true")
        const all = [...element.classList, ...states]
        for (const mark of all) {
            const name = `${mark} (of ${element.closest(".echo") ? "echo " : ""}${all.join(" ")})`
            if (!marks.has(name)) marks.set(name, [name, mark, `[data-probe="${probe}"]`])
        }
    }

    return [...marks.values()]
}"""

TOGGLE = """(selector, mark) => {
    const element = document.querySelector(selector)
    if (mark.startsWith("aria-")) element.setAttribute(mark, element.getAttribute(mark) != "true")
    else element.classList.toggle(mark)
}"""


def show_everything(page, scheme):
    page.open("b/2 [~ a], [c d]@3 d, <e!8 f>", scheme)
    page.type("Tempo", "6")
    page.go_to(2)
    page.wait_for("#marked-cycle")
    page.click(".play")
    page.run("() => document.querySelector('.ladder li:last-child').focus()")
    page.wait_for(".sounding")

    # A flash is over too soon to take its picture.
    page.add_style(".flash, .rows > .cycle:nth-child(n + 4) { display: none !important }")


def show_a_mistake(page, scheme):
    page.open("a >", scheme)


def visible_marks(page, show, scheme, differ):
    """The marks that change at least 12 of the screen's pixels when they're taken away."""
    show(page, scheme)
    page.resize(1280, scale=2)
    page.add_style("* { transition: none !important }")
    found = set()
    for name, mark, selector in page.run(LIST_MARKS):
        [box] = page.boxes(selector)
        if box["width"] and box["height"]:
            corner = {**box, "right": min(box["right"], box["left"] + 60),
                      "bottom": min(box["bottom"], box["top"] + 60)}
            before = page.picture_of(corner, margin=4)
            page.run(TOGGLE, selector, mark)
            after = page.picture_of(corner, margin=4)
            page.run(TOGGLE, selector, mark)
            if sum(map(differ, before.colors(), after.colors())) >= 12:
                found.add(name)

    return found


def test_whatever_shows_in_ordinary_colors_shows_in_forced_ones(page):
    lost = set()
    for show in [show_everything, show_a_mistake]:
        ordinary = visible_marks(page, show, None, lambda color, other: color != other)
        assert any(name.startswith(("playhead", "faulty")) for name in ordinary), ordinary
        for scheme in GROUNDS:
            lost |= ordinary - visible_marks(page, show, scheme, stands_out)

    # A sound's color only repeats its name, and plain only takes a button's own color away.
    lost = sorted(name for name in lost if not name.startswith(("sound ", "plain ")))
    assert not lost, lost


run_tests(
    test_markers_and_the_ends_of_hits_are_drawn,
    test_hits_held_pieces_and_rests_differ,
    test_a_picked_hit_and_a_mistake_are_marked_in_the_text,
    test_an_explanation_has_cells_of_which_one_is_lit,
    test_the_playhead_shows_over_a_hit_and_a_rest,
    test_whatever_shows_in_ordinary_colors_shows_in_forced_ones,
)
