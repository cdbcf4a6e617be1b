# Rhythm Pattern Unfolded

Live coders write a rhythm as one terse line, which is hard to read after the show. This page unfolds
such a line into exact beats. It draws a row for each cycle, marks where layers coincide, says when
the pattern repeats, and shows which brackets put each sound where it is. It can play the line too.

The page runs in the browser with no server. It's written in Stet, whose pages are experimental, and
it has only been tried in Chromium.

## Starting it

With Stet installed, run this command in the project's folder, and open http://127.0.0.1:8080.

    stet run --watch

## Unfolding a line

Replace the text in the field at the top of the page with this line.

    bd [hh <sn cp>], rim*4

The comma makes two layers, which play at once. In the first, `bd` has half of the cycle, and the
square brackets share the other half between `hh` and a step that alternates between `sn` and `cp`.
In the second, `rim` plays four times. The page says "Repeats every 2 cycles" and draws these hits,
with their times as fractions of a cycle.

| Cycle | First layer | Second layer | ◆ markers |
|-|-|-|-|
| 1 | `bd` at 0, `hh` at 1/2, `sn` at 3/4 | `rim` at 0, 1/4, 1/2 and 3/4 | At 0, 1/2 and 3/4 |
| 2 | `bd` at 0, `hh` at 1/2, `cp` at 3/4 | `rim` at 0, 1/4, 1/2 and 3/4 | At 0, 1/2 and 3/4 |

There's no marker at 1/4, because only `rim` starts there. A third row shows that cycle 3 sounds the
same as cycle 1.

Now click `cp`. Its brackets light up in the text, and an explanation lists the levels that placed
it: "Layer 1 of 2", "Step 2 of 2", "Step 2 of 2" again and "Choice 2 of 2". It adds that its start is
1/2 + 1/4 = 3/4. Point at a level, or tab to it, to see where it's written. The arrow keys move from
one hit to the next.

Press Play, or Ctrl+Enter, to hear the line. The page's address is a link to it that you can share.

## The notation

| Write | For |
|-|-|
| `bd hh sn` | Steps that share the cycle evenly. `~` is a rest |
| `bd [hh hh]` | A step that's divided again |
| `<sn cp>` | An alternation, which plays one choice each time |
| `hh*3` | A step that plays three times in its own space |
| `hh*<2 4>` | A star that takes the next number of its list each time |
| `bd(3,8)` | A spread of 3 hits over 8 slots. `bd(3,8,2)` starts 2 slots in |
| `bd@3 sn` | A step that takes three shares of its sequence. So does `bd _ _ sn` |
| `bd!3 sn` | A step that's written out three times. A plain `!` adds one copy |
| `[bd sn hh]/2` | A slowed step, which is cut into two parts and plays the next one each time |
| `<c@2 e>` | A choice that's slowed over two turns |
| `bd*2, hh*3` | Layers that play at once, at the top or in either kind of bracket |

The notation resembles that of TidalCycles. Plain stars and spreads are meant to work as they do
there, but they haven't been run against it.

### Taking turns

- **Alternations, slowed steps and stars' lists move on each time their place comes up,** and start
  again when they reach their end.
- **What's under a star moves on at each repeat,** whether or not the star has a list. So `<a b>*2`
  plays `a b` in every cycle, and `<a b c>*<1 2>` plays `a`, and then `b c`. TidalCycles may count the
  turns under a list differently.
- **The hits of a spread all share one turn,** and so one choice, part or number. `<a b>(3,8)` is
  three of `a`, and then three of `b`.

### Dividing time

- **Spreads are Bjorklund's,** so `(5,8)` is `x.xx.xx.`.
- **A weight is a number of shares,** where a plain step has one, and each `_` adds another. In angle
  brackets it slows the choice, so `<x@3 y>` plays the three parts of `x`, and then `y`.
- **A copy is the step written out again,** with its weight, and it counts its own turns.
- **Each part of a slowed step is stretched to fill the step's place.** What's inside the step moves
  on only after the last part.
- **A sound that crosses the edge of a part is cut there.** Its first piece is a hit, and the later
  ones are *held*. A held piece is never struck, and pieces are never joined. Its full length is the
  length that the sound would have if nothing had cut it. Rests are simply cut.

### Names, signs and spaces

- **A name can have `: # . - _ '` after its first character,** as in `bd:3` or `c'maj`.
- **The signs after a step have an order.** First come its stars, slashes and spreads, which apply
  from left to right. Then come one `@`, any `_`, one `!` with a number, and any plain `!`.
- **The number for a `*`, `/`, `@` or `!` is whole, from 1 to 2,000.** It can be followed by `_`, as in
  `bd*2_`, but can't have one inside it. Only the number for a `!` has to touch its sign.
- **A star's list has only such numbers,** which can be copied with `!`. So `bd*<4!3 8>` has three
  copies of its 4.
- **A line break counts as a space,** so a line that was wrapped still works. Invisible characters are
  ignored between steps, since chat programs add them.

### Mistakes

The page refuses a line that it can't read, marks the place and says what's wrong.

- **Other signs, such as `?` and `|`, are refused,** and so is an invisible character inside a word.
- **Brackets can't stand for a number or the end of a name,** apart from a star's list. That rules out
  `bd/<1 2>` and `hh*[2 4]`. It also rules out a bracket that touches a `!`, or a name's last `:` or
  `'`, as in `bd!<2 3>`, `bd![sn cp]`, `bd:<0 3>` and `c'[maj min]`. Write `<bd:0 bd:3>` to alternate
  samples, and `bd! [sn cp]` for `bd bd [sn cp]`.
- **A `]` or `>` that doesn't match the innermost open bracket is marked if none of its kind is open.**
  Otherwise the innermost open bracket is marked, as needing to be closed first. That can't always
  find the slip. In `<[bd <sn cp>> hh] rim>` it marks the `[`, though there's one `>` too many.

## What the page shows

- **Layers coincide where hits start together.** A hit that's only still sounding doesn't count, and
  nor does a held piece.
- **A pattern repeats when the same events come back.** Those are the same names, starts, lengths,
  held pieces and full lengths, whichever layer plays them. So `<a b>, <b a>` repeats every cycle, and
  the page adds that its brackets take two. Rests aren't events, so `<~ [~ ~]>` repeats every cycle.
- **A long repeat is drawn up to 16 rows at a time,** and you can go to any cycle by its number. That
  marks its row, brings it into view and explains its first hit. If it has no hit, its first held
  piece is explained, or else its first rest.
- **The ruler follows the first outermost division that isn't slowed,** and is in quarters if there's
  none. So `[c e g]/3, bd*5` is in fifths. A `/1` slows nothing, and a star's list counts at its
  largest number, so `hh*<2 3>` is in thirds. A narrow ruler shows every other label.
- **A piece's name is shown whole, or ends in `…`, or is left out,** as its width allows. Its time is
  only shown if all of it fits beside the name. Its tooltip has both.
- **A held piece is striped.** With high-contrast colors forced, a hit is solid and a rest is empty.

## Playing

The sounds are synthesized. Common drum names such as `bd`, `sn`, `hh` and `cp` get a drum, names such
as `f#3` get that note, and any other gets a note that's made up from its letters.

- **Play starts at the marked cycle** if that's on the page that's showing, and otherwise at the top
  of the page.
- **Going to a cycle while it plays moves the music to that cycle's start.** Turning a page moves it to
  the same point in the page's first cycle.
- **Changing the line while it plays keeps the music's place,** in the cycle of the same number or the
  one that this repeats, and the page follows. That holds for each keystroke that leaves a good line,
  so typing through a line with a shorter repeat brings the place into that repeat. Changing the line
  while it's stopped goes back to the first page, and any new good line clears the mark. Emptying the
  field stops the music.
- **What's heard is the row that the playhead is crossing.** But sounds are booked 0.12 seconds ahead,
  and those still play after a jump or a change. After a jump, the playhead waits for them.

## Limits

### Lines that are too large

A line is refused, with a message, if it's over 4,000 bytes, has a number over 2,000 or about 100
levels of nesting, or could put more than 2,000 steps in a cycle. It's too fine if the divisions along
one nesting, counted in shares, multiply to over a billion, and too slow if the slowings do. The
repeat length has no limit.

These limits take the worst case. Copies count as steps, an alternation counts at its busiest choice,
a star at its largest number, and a slowed step in full, as if one part had all of its steps. So
`[hh*16 sn]*128/64` is refused, though it has only 34 steps in each cycle.

Billions of copied choices are drawn as quickly as two. But 2,000 steps that are each nested about 100
deep can freeze the page, for up to about 9 seconds if every level is a star with a long list.

### Slips that get no warning

- **A comma in a number starts a layer.** `hh*2,000` is `hh*2` with a sound named `000`, and
  `bd@1,5 sn` is `bd` with `5 sn`.
- **A space after a `!` makes its number a sound,** so `bd ! 3 sn` is `bd bd 3 sn`.
- **`0..3` and `bd_` are each one sound,** though a Tidal user may have meant more.
- **A bracket is the next step after a space, or after a name that doesn't end in `:` or `'`.** So
  `bd: <0 3>`, `bd[sn cp]` and `c#<3 4>` are each two steps.
- **Two lines that are pasted together become one sequence.**

### Where the picture can mislead

- **The ruler has no marks between 0 and 1** unless a number from 2 to 8 goes into its division. It has
  none for `hh*11`, `bd(5,13), hh*4` or `hh*<4!7 11>`.
- **A lone weighted step can set the ruler.** `c@3, bd*4` is in thirds, though every hit starts on a
  quarter.
- **A sign's number takes a sound's color** if a sound has that name, like the last `3` in
  `0 3, <bd sn>/3`.
- **The repeat length can be a multiple of the shortest,** and the page says when it might be.
  `<a b a b>` beside alternations of 5, 7 and 11 is given as 1,540 cycles, where 770 would do, and
  `<a!2000>` as 2,000.
- **The summary can overstate how long an inner bracket takes,** since it counts in whole laps of the
  outer one. For `<a b>*<2 4>` it says "`<a b>` every 2", though every row starts on `a`.

### Where the sound can mislead

- **A big chord can silence the drums.** No more than 16 sounds start in one tick of about 16 ms,
  though all are drawn, and the shortest are left out first.
- **In a hidden tab, a long silence is stretched.** `<bd ~!19>` strikes every 40 seconds in front, but
  can be silent for minutes when hidden. A line that keeps sounding, such as `bd*4`, keeps time.

## What's proved

The page first reads a line into a tree of its steps and brackets, and site/src/meaning.stet defines
what that tree plays. It's proved that any cycle, however far off, unfolds into exactly those sounds
and rests. The rules below are proved too, for every such tree. Reading the line and drawing the
answer are only tested.

- **Starts and lengths are exact fractions,** in lowest terms (fraction.stet, span.stet).
- **Hits, held pieces and rests fill their parent exactly,** whatever the weights. Before any cut, a
  step's length goes by its weight, and steps meet end to end. At any depth of nesting, something is
  under way at every instant of a step and nothing spills out of it. Unless the step has a comma in
  it, that's exactly one thing (span.stet, laws.stet).
- **Slowing loses and doubles nothing.** Laid end to end, a slowed step's parts play just what the
  step would, stretched out. Each sound is struck once, at the same point in the step (slowing.stet).
- **A star's repeats share its space equally and fill it exactly, whichever number is picked.** It
  takes its numbers in order, once for each copy, and what's under it has moved on once for each
  repeat so far. A star with one number plays that many every time (laws.stet, star.stet).
- **A nested alternation advances only when it's chosen.** A choice, or each copy of one, has moved on
  once for each earlier time that it was picked (laws.stet).
- **The stated repeat length brings back the same hits and held pieces,** with the same full lengths,
  from every cycle, even if it has more digits than a machine's integers. The search for a shorter one
  compares at most 500 pairs of cycles, and fewer for a busy pattern (period.stet, repeat.stet).
- **The instants that get a marker** are exactly those at which two or more of that row's hits start.
  Held pieces don't count (meeting.stet, score.stet).
- **Each row is its own cycle.** A page of rows has consecutive cycles, with none left out, up to its
  size or the end of the repeat. Where the page says that one cycle sounds the same as another, it
  does, and going to any cycle leads to a page with one that sounds like it (score.stet).
- **A hit's explanation names the brackets that placed it,** from the whole line down to that very
  piece, and skips none. For each bracket, it finds the right step, layer, choice, number, repeat or
  part, when that starts and ends, and how often the bracket has played before. Numbering them, as in
  "Step 3 of 5", is only tested (trail.stet, star.stet).
- **A hit is said to coincide with just the others that start with it,** and a held piece with none
  (explanation.stet).
- **A spread is as even as it can be,** at any size. It has the hits and slots that it asks for, and
  no stretch of slots has two more hits than another that's as long, even across its end. It starts
  on a hit if it has one, and a rotation starts the same ring of slots further in (spread.stet).
- **The limits on steps hold in every cycle.** An accepted pattern never has more than 2,000 steps in
  one, a step under a billionth of one, or a sound over a billion cycles long. The check for too busy,
  too fine and too slow only refuses a pattern if some part of it is over a limit, with each
  alternation at its worst choice, each star at its largest number and each slowed step counted whole.
  That the message names the right limit is only tested (pattern.stet, extent.stet).
- **No text crashes the reader, and an accepted pattern unfolds without a crash.** That covers any
  cycle or page of rows, the search for the repeat, and tracing a hit to its brackets.

### Where the proofs stop

- They begin at the tree. Of reading, it's only proved that it doesn't crash, and that the parts of
  the tree lie in order in the text. A reader that misread a line, or refused every line, would pass.
  Which numbers a star or a spread gets, and that `<c@2 e>` slows its `c`, are part of reading.
- They end before the screen. They don't cover which pattern, page or hit is showing, the cycle number
  that someone types, what's drawn, or how anything is put into words.
- The proofs against crashes cover only the jobs named above, and leave out running out of stack or
  memory. Elsewhere, as in the summary, the ruler or playback, a bad index or an overflow is checked
  at run time, and stops that part of the page.
- The other proofs are about calls that return. Only unfolding a cycle is proved to end.
- They rely on the claims of Stet's own libraries, such as its big integers.

## What's only tested

- **Reading** is tested for the right tree, the messages for mistakes, and the limits on a text's length
  and nesting. The deepest pattern is tried in Chromium, to see that the stack is enough.
- **A spread** is tested to be Bjorklund's, and not another rotation that's just as even. That's tried
  for every spread of up to 20 slots, and for generated ones of up to 2,000.
- **The repeat length** is tested to be the shortest, unless the page says that its search ran out.
- **An explanation** is tested for its words, bars and sums, and the signs that it lights up. Tests
  also cover which piece is explained after going to a cycle, and that a sound is cut only at the
  edges of parts.
- **The drawing** is tested, with the printing of numbers, the lanes, the ruler and how often each
  bracket comes round. Page tests read back the figures and lists, and measure where hits, markers and
  the playhead are. Scripts in test/ look at the pixels, to see that no label is cut off and that every
  mark shows with colors forced. They use Chromium's imitation of a light and a dark scheme, and no
  real system's.
- **Playing** is tested for which hits are played and when, that they stay in order if the page stalls,
  and where the music is after Play, a jump, a page turn or an edit. A script notes which pitches are
  booked. It's only proved that the playhead passes on nothing but hits, and that a crowded tick leaves
  out those with the shortest full lengths. What comes out of the loudspeaker has no test.

A slow model (sketch.tests) plays generated patterns cycle by cycle, counts each bracket's turns, and
shares no code with the page. It writes every copy out, and cuts a slowed step up after playing it.
Its patterns use all of the notation, with up to 8 slots or shares, and up to 4 parts or numbers in
a list. Unfolding, the repeat length, explanations and playback are compared with it, and so are the
rows that are drawn for six of its lines.

## Working on it

These commands run the tests, check the proofs, and write the finished site to site/dist. The page
tests need Chromium, and the scripts in test/ need Python too.

    stet test --scripts
    stet prove
    stet release

The code is all in site/src, and only the last two of these groups have vars or views.

- **parse reads a line into a tree,** with words, signs and blame, and pattern checks its limits.
- **unfold, repeat and meeting work out what it plays,** and score gathers that into rows. meaning,
  extent and laws say what has to be proved, and the longer proofs are in site/src/proofs.
- **trail finds the brackets that placed a piece,** and rung, bar and sums put them into words.
- **playhead and playback move the music through a score.**
- **session holds the line, the page of rows and the music's place,** and every edit or move goes
  through it. player has the clock, speaker the audio and link the address.
- **app and the files that it imports are the views,** most with a style sheet beside them.

Of Stet's parts, the page uses the look, icons, toasts, tooltips and shortcuts. It leaves out these:

- extra/code_view's `CodeField` can't color this notation, or light up a hit's brackets.
- extra/tree_view shows a whole tree, where a hit's explanation is one path that's drawn to scale.
- extra/data_table is for columns, and the rows here are timelines.
- extra/zoomable would enlarge a row's height too. Each bar of the explanation is a close-up instead.
- widgets/dialog's sheet is modal, and on a phone the hits have to stay within reach of a tap.
