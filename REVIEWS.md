# Reviews

## 2027-01-09, at 8e4e8de

One bug was found. Everything below was seen in the built page, in Chromium.

### Bug

**Brackets in place of a sample's number are read as an extra step, with no warning.**

- Input: `bd:<0 3> sn`, which is `bd:3 sn` with a number that alternates.
- The right answer: it's refused, with the place marked. README.md says that brackets in place of a
  number are refused and never guessed at, apart from a star's list, and the ticket says so too.
  `bd!<2 3>`, `bd/<1 2>` and `<bd sn>:3` are refused.
- What the page did: it drew three steps, which are a sound named `bd:` at 0, one named `0` at 1/3,
  and `sn` at 2/3 for 1/3. The line has one space, and in `bd:3 sn`, `sn` is at 1/2 for 1/2.
- `bd:[1 2] sn` and `c'<maj min> e` also come out in thirds. `bd*4, hh:<0 1>*8` holds `hh:` for half
  the cycle, puts all eight repeats in the other half, and has no marker at 1/4.
- README.md does let a name have `:` or `'` after its first character, and the ticket has accepted
  lines keep their hits. Refusing these lines would be an exception to that.

### For the owner to decide

README.md names these gaps. Each was tried, and could mislead someone.

- **Two lines that are pasted together become one sequence.** `bd sn` above `hh cp` is accepted as a
  single line, with no warning.
- **`0..3` and `bd_` are each one sound,** with no warning. `bd_ sn` is in halves, though `bd _ sn` is
  one space away, and gives `bd` two thirds.
- **The summary can overstate how long an inner bracket takes.** For `<a b>*<2 4>` it says
  "`<a b>` every 2", though every row starts on `a` and ends on `b`.
- **The repeat length can be a multiple of the shortest,** which the page warns of.
  `hh*<4!16>, <bd sn cp>, <a b c d e>, hh*64` is given as 240 cycles, where 15 would do.
- **An extreme line freezes the page.** One of 874 bytes, with 96 nested lists under `*2000`, took
  7.5 seconds. Nobody would write it as music, but it fits in a link.

It doesn't name these, which an owner could fairly have wanted.

- **The ruler has no marks between 0 and 1** for `hh*11`, `bd(5,13), hh*4` or `hh*<4!7 11>`.
- **A lone weighted step sets the ruler.** `c@3, bd*4` is in thirds, though every hit starts on a
  quarter. The ticket had the same thing mended for `[c e g]/3, bd*4`.
- **After going to a cycle, Play starts at the top of its page.** In a repeat of 49, going to cycle 40
  and pressing Play starts at 33.

### What else was tried

- About 4,400 generated lines that use all of the notation, pasted into the page and compared with a
  separate model. Their hits, held pieces, rests and markers all agreed, and so did the times and sums
  in the explanation of one piece from each. About 3,800 of them repeat within 60 cycles, and each of
  those lengths was right, and was the shortest unless the page said that it might not be.
- Broken lists and spreads, unmatched brackets, quotes, invisible characters, lines at and over the
  limits, 2,000 layers, and a paste of over a megabyte. Nothing panicked.
- The ticket's rulers, the number that's lit in a list, and the arrow keys.
- Going to cycles in a repeat of 24 digits, and past its end, on a wide screen and a phone's.
- Links from a subfolder, damaged links, reloading, undo, and Back and Forward after an example.
- The times at which sounds are booked: on the first Play and the second, after turning the page,
  and for busy lines. Changing or clearing the line while it plays. Nothing was listened to.

## 2027-01-09, second review, at 6859521

One small bug was found, and no wrong hit, marker or explanation. The bug above is still there.
Everything below was seen in the built page, in Chromium.

### Bug

**A stray closing bracket is blamed on a bracket that's correct.**

- Input: `[bd <sn cp>> hh]`, which has one `>` too many.
- The right answer: the extra `>` is marked, as it is in `bd <sn cp>> hh`, where the page says "This >
  doesn't close anything that's open." The `[` is closed, and the line is accepted once that `>` is
  taken out. A stray `)` is marked rightly, as in `[bd sn) hh]`.
- What the page did: it marked only the `[`, and said "This [ is never closed. It needs a ]." That's
  untrue, and adding a `]` at the end brings the same message.
- `<bd [sn cp]] hh>` and `[hh*<2 4>> bd]` do the same. Each line is rightly refused, so only the
  message and its place are wrong.

### For the owner to decide

README.md names these gaps, and the first review didn't list them.

- **A space before a number of copies makes it a sound.** `bd ! 3 sn` is `bd bd 3 sn`, with no warning,
  though `bd * 3` is read as `bd*3`.
- **A sparse line can be refused as too busy.** `[hh*16 sn]*128/64` has 34 steps in every cycle, but the
  page says that it could put more than 2,000 in one.
- **A big chord silences the drums.** With `bd*4, hh*8` and 16 layers of one note each, the notes are
  played at 0, and `bd` and `hh` aren't, though they're drawn.

It doesn't name these, which an owner could fairly have wanted.

- **A narrow hit's name is cut off with no `…`, and can read as another name.** On a screen 390 pixels
  wide, in `bd:1 bd:12 bd:1 bd:13 sn bd:12 bd:1 bd:13 bd:1 sn`, every `bd` reads `bd:1`. Only their
  colors differ.
- **With high-contrast colors forced, the ◆ markers vanish,** and so do the boxes of the hits, apart
  from the picked one, and the lit brackets in the text.
- **A comma in a number starts a layer, with no warning.** `hh*2,000`, as the page itself writes that
  number, is `hh*2` with a sound named `000`. `bd@1,5 sn`, with a German decimal comma, is `bd` with
  `5 sn`, though `bd*1.5` is refused.
- **A sign's number is colored as a sound if one has that name,** like the last `3` in `0 3, <bd sn>/3`.
- **Going to a cycle while it plays doesn't move the music there.** Going to 10 leaves it in cycle 1,
  and going to 40 moves it to 33. Typing even a space then sends it back to cycle 1.
- **In a hidden tab, a long silence is stretched.** `<bd ~!19>` strikes again after 40 seconds in front,
  but hadn't after 75 when hidden. `hh*8` kept its time.

### What else was tried

- The numbering in explanations, which the first review didn't check. About 5,100 clicks and 400 taps on
  1,900 generated lines agreed with a new, separate model on which piece was picked and where it's
  drawn, each level's title and turn, its lit cell, and the signs that are lit in the text.
- About 1,400 lines with random typos. Each of the 800 that were refused had a visible mark.
- That the arrow keys reach every piece and take the focus with them, in 221 generated lines.
- That the colored text takes as many lines as the field over it, at four widths, and typing `~` with a
  dead key.
- Fast typing followed at once by Copy link, or by an example and Back. Only a reload within half a
  second of typing 30 characters a second or more lost any text.
- Ctrl+Enter with the focus in several places, and odd cycle numbers such as `1.000`, `007` and `+5`.
- Playback with the processor slowed four times, two minutes of it while watching memory, and 3,600
  random edits, page turns, picks and Backs, with Play going on and off. Nothing panicked. Nothing was
  listened to, and no other browser was tried.
