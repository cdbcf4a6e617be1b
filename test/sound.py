#!/usr/bin/env python3
"""Notes what the page books with the browser's audio, which a page test can't hear."""
import math
import sys

sys.dont_write_bytecode = True
from support.chromium import run_tests

LINE = "<c4 d4 e4 f4 g4> <c5 d5 e5 f5 g5 a5 b5>"

# A note's pitch is the only value that's set on its own and is above 1.
LISTEN = """() => {
    window.pitches = []
    const set = AudioParam.prototype.setValueAtTime
    AudioParam.prototype.setValueAtTime = function (value, time) {
        if (value > 1) pitches.push(value)
        return set.call(this, value, time)
    }

    addEventListener("submit", () => pitches.length = 0, true)
}"""


def first_notes(page, count):
    """The first notes since the last Go. Only their order counts, so a slow machine will do."""
    pitches = page.run("""async count => {
        while (pitches.length < count) await new Promise(done => setTimeout(done, 10))
        return pitches.slice(0, count)
    }""", count)
    keys = [round(69 + 12 * math.log2(pitch / 440)) for pitch in pitches]
    return " ".join(f"{'c d ef g a b'[key % 12]}{key // 12 - 1}" for key in keys)


def test_the_notes_are_those_of_the_cycle_that_was_gone_to(page):
    page.open(LINE)
    page.run(LISTEN)
    page.go_to(24)
    page.click(".play")
    assert (notes := first_notes(page, 2)) == "f4 e5", notes

    page.go_to(10)
    assert (notes := first_notes(page, 2)) == "g4 e5", notes

    # An edit neither skips a note nor plays one again.
    page.go_to(24)
    first_notes(page, 1)
    page.type("Pattern", LINE + " ")
    assert (notes := first_notes(page, 4)) == "f4 e5 g4 f5", notes


run_tests(test_the_notes_are_those_of_the_cycle_that_was_gone_to)
