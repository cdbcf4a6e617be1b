#!/usr/bin/env python3
"""Looks at the page with high-contrast colors forced, which a page test can't turn on."""
import sys

sys.dont_write_bytecode = True
from support.chromium import run_tests

GROUNDS = {"light": (255, 255, 255), "dark": (0, 0, 0)}
LINE = "bd [~ bd] <sn [sn cp]> ~, hh(5,8), c/2"


def brightness(color):
    red, green, blue = ((part / 255) ** 2.2 for part in color)
    return 0.2126 * red + 0.7152 * green + 0.0722 * blue + 0.05


def stands_out(color, other):
    """Whether there's the contrast of 3 to 1 that WCAG asks of a drawing."""
    dark, light = sorted(map(brightness, [color, other]))
    return light >= 3 * dark


def inked_share(scheme, picture, box):
    colors = [color for column in picture.columns(box) for color in column]
    return sum(stands_out(color, GROUNDS[scheme]) for color in colors) / len(colors)


def strip(box, left, right):
    return {**box, "left": left, "right": right}


def in_cycle(number, selector):
    return f"[aria-label='Cycle {number}'] {selector}"


def test_markers_and_the_ends_of_hits_are_drawn(page):
    for scheme in GROUNDS:
        page.open(LINE, scheme)
        picture = page.picture(".rows", margin=8)
        for cycle, marked in [(1, [0, 3]), (2, [0, 3, 5])]:
            [track] = page.boxes(in_cycle(cycle, ".track"))
            found = []
            for eighth in range(8):
                x, y = track["left"] + track["width"] * eighth / 8 + 1, track["top"] - 7
                diamond = {"left": x - 3, "right": x + 3, "top": y - 1, "bottom": y + 1}
                if inked_share(scheme, picture, diamond) > 0.8:
                    found.append(eighth)
            assert found == marked, f"{scheme}: cycle {cycle} has markers at eighths {found}"

        for hit in page.boxes(".hit .face"):
            for edge in [hit["left"], hit["right"] - 2]:
                assert inked_share(scheme, picture, strip(hit, edge, edge + 2)) > 0.25, (scheme, hit)


def test_hits_held_pieces_and_rests_differ(page):
    for scheme in GROUNDS:
        page.open("~ a, a/2 a", scheme)
        picture = page.picture(".rows")
        shares = []
        for kind in ["rest", "held", "hit"]:
            face = page.boxes(in_cycle(2, f".{kind} .face"))[0]
            shares.append(inked_share(scheme, picture, strip(face, face["left"] + 150, face["right"])))
        rest, held, hit = shares
        assert 0.01 < rest < held - 0.1 and held < hit - 0.1, (scheme, shares)


def marked_text(page, scheme):
    """The words and signs that have more ink than letters alone would."""
    picture = page.picture(".colored")
    texts = page.run("() => [...document.querySelectorAll('.colored span')].map(s => s.textContent)")
    return [
        (i, texts[i]) for i, box in enumerate(page.boxes(".colored span"))
        if box["width"] and inked_share(scheme, picture, box) > 0.5
    ]


def test_a_picked_hit_and_a_mistake_are_marked_in_the_text(page):
    for scheme in GROUNDS:
        page.open(LINE, scheme)
        page.click("[aria-label='bd at 3/8 for 1/8 in cycle 1']")
        page.wait_for(".picked")
        found = marked_text(page, scheme)
        assert [text for _, text in found] == ["[", "bd", "]", ",", ","], (scheme, found)
        page.open("bd <sn cp>> hh", scheme)
        assert marked_text(page, scheme) == [(7, ">")], scheme


def test_an_explanation_has_cells_of_which_one_is_lit(page):
    for scheme in GROUNDS:
        page.open("[a [b c] d]*30", scheme)
        picture = page.picture(".ladder")
        for cell in page.boxes(".cell:not(.lit), .bar:has(.lone)"):
            edge = strip(cell, cell["right"] - 2, cell["right"])
            assert inked_share(scheme, picture, edge) > 0.25, (scheme, cell)
            assert inked_share(scheme, picture, cell) < 0.5, (scheme, cell)
        for cell in page.boxes(".cell.lit"):
            assert inked_share(scheme, picture, cell) > 0.5, (scheme, cell)


run_tests(
    test_markers_and_the_ends_of_hits_are_drawn,
    test_hits_held_pieces_and_rests_differ,
    test_a_picked_hit_and_a_mistake_are_marked_in_the_text,
    test_an_explanation_has_cells_of_which_one_is_lit,
)
