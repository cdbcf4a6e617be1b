# Reviews

## 2027-01-09, at 8e4e8de

One bug was found. Everything below was seen in the built page, in Chromium.

### Bug

**Brackets in place of a sample's number are read as an extra step, with no warning.**

- Input: `bd:<0 3> sn`, which is `bd:3 sn` with a number that alternates.
- The right answer: it's refused, with the place marked. README.md says that brackets in place of a
  number are refused and never guessed at, apart from a star's list, and the ticket says so too.
  `bd!<2 3>`, `bd/<1 2>` and `<bd sn>:3` are refused.
- What the page did: it drew three steps, which are a sound named `bd:` at 0, one named `0` at 1/3,
  and `sn` at 2/3 for 1/3. The line has one space, and in `bd:3 sn`, `sn` is at 1/2 for 1/2.
- `bd:[1 2] sn` and `c'<maj min> e` also come out in thirds. `bd*4, hh:<0 1>*8` holds `hh:` for half
  the cycle, puts all eight repeats in the other half, and has no marker at 1/4.
- README.md does let a name have `:` or `'` after its first character, and the ticket has accepted
  lines keep their hits. Refusing these lines would be an exception to that.

### For the owner to decide

README.md names these gaps. Each was tried, and could mislead someone.

- **Two lines that are pasted together become one sequence.** `bd sn` above `hh cp` is accepted as a
  single line, with no warning.
- **`0..3` and `bd_` are each one sound,** with no warning. `bd_ sn` is in halves, though `bd _ sn` is
  one space away, and gives `bd` two thirds.
- **The summary can overstate how long an inner bracket takes.** For `<a b>*<2 4>` it says
  "`<a b>` every 2", though every row starts on `a` and ends on `b`.
- **The repeat length can be a multiple of the shortest,** which the page warns of.
  `hh*<4!16>, <bd sn cp>, <a b c d e>, hh*64` is given as 240 cycles, where 15 would do.
- **An extreme line freezes the page.** One of 874 bytes, with 96 nested lists under `*2000`, took
  7.5 seconds. Nobody would write it as music, but it fits in a link.

It doesn't name these, which an owner could fairly have wanted.

- **The ruler has no marks between 0 and 1** for `hh*11`, `bd(5,13), hh*4` or `hh*<4!7 11>`.
- **A lone weighted step sets the ruler.** `c@3, bd*4` is in thirds, though every hit starts on a
  quarter. The ticket had the same thing mended for `[c e g]/3, bd*4`.
- **After going to a cycle, Play starts at the top of its page.** In a repeat of 49, going to cycle 40
  and pressing Play starts at 33.

### What else was tried

- About 4,400 generated lines that use all of the notation, pasted into the page and compared with a
  separate model. Their hits, held pieces, rests and markers all agreed, and so did the times and sums
  in the explanation of one piece from each. About 3,800 of them repeat within 60 cycles, and each of
  those lengths was right, and was the shortest unless the page said that it might not be.
- Broken lists and spreads, unmatched brackets, quotes, invisible characters, lines at and over the
  limits, 2,000 layers, and a paste of over a megabyte. Nothing panicked.
- The ticket's rulers, the number that's lit in a list, and the arrow keys.
- Going to cycles in a repeat of 24 digits, and past its end, on a wide screen and a phone's.
- Links from a subfolder, damaged links, reloading, undo, and Back and Forward after an example.
- The times at which sounds are booked: on the first Play and the second, after turning the page,
  and for busy lines. Changing or clearing the line while it plays. Nothing was listened to.
