# Rhythm Pattern Unfolded

Paste a live coder's one-line rhythm, and this page unfolds it into exact beats. It draws a row for
each cycle, marks where layers coincide with a ◆, and says when the pattern repeats. Click a hit to
see the nested divisions that placed it, with its brackets lit up in the text. The arrow keys move
between hits, and pointing or tabbing to a level of the explanation shows where it's written.
A sound that goes on from an earlier part of a slowed step is drawn striped, as a held piece.
With high-contrast colors forced, a hit is solid, a held piece is still striped and a rest is empty.
Play (or Ctrl+Enter) plays the pattern, and the address is a link to it.

| Write | For |
|-|-|
| `bd hh sn` | Steps that share the cycle evenly. `~` is a rest |
| `bd [hh hh]` | A step that's divided again |
| `<sn cp>` | One choice each time |
| `hh*3` | A step that plays three times in its own space |
| `hh*<2 4>` | A star that takes the next number each time. `bd*<4!3 8>` has three copies of its 4 |
| `bd(3,8)` | 3 hits spread over 8 slots. `bd(3,8,2)` starts 2 slots in |
| `bd@3 sn` | A step that takes three shares of its sequence. So does `bd _ _ sn` |
| `bd!3 sn` | A step that's written out three times. A plain `!` adds one copy |
| `[bd sn hh]/2` | A step that's cut into two parts, and plays the next one each time |
| `<c@2 e>` | A choice that's slowed over two turns |
| `bd*2, hh*3` | Layers that play at once, at the top or in either kind of bracket |

It runs in the browser with no server. It's written in Stet, whose pages are experimental, and it has
only been tried in Chromium.

    stet run --watch    # serves it at http://127.0.0.1:8080
    stet test --scripts # the page tests need Chromium, and the scripts Python too
    stet prove
    stet release        # writes the site to site/dist

## The rules of the notation

The first three are meant to follow TidalCycles, whose notation this resembles, but they haven't been
run against it.

- **An alternation under a star advances at each repeat,** so `<a b>*2` plays `a b` in every cycle.
  A slowed step does too.
- **The hits of a spread all share one choice,** so `<a b>(3,8)` is three of `a`, and then three of `b`.
  They share one part of a slowed step too.
- **Spreads are Bjorklund's,** so `(5,8)` is `x.xx.xx.`. The third number is an addition to the brief.
- **A star with a list takes its next number each time its place comes up,** and goes round the list.
  Its repeats share its space equally and fill it exactly, whichever number that is. The hits of a
  spread share one number, as they share one choice.
- **What's under a star's list moves on at each repeat,** as under a plain star, so `<a b c>*<1 2>`
  plays `a`, and then `b c`. TidalCycles may count those turns differently.
- **A star's list has only whole numbers from 1 to 2,000,** which can be copied with `!` as choices
  can. For the limits, the star counts at its largest number.
- **A weight is a number of shares,** where a plain step has one, and each `_` adds another. In angle
  brackets it slows the choice, so `<x@3 y>` plays the three parts of `x`, and then `y`.
- **A copy is the step written out again,** with its weight, and it counts its own turns. A number
  has to touch its `!`, so `0 ! 3` is `0 0 3`.
- **A bracket that touches a `!` is taken for its number,** so `bd!<2 3>` and `bd![sn cp]` are refused.
  With a space, `bd! [sn cp]` is `bd bd [sn cp]`.
- **A slowed step plays its next part each time its place comes up,** stretched to fill that place.
  What's inside it moves on only after the last part.
- **A slowed step counts in full toward the 2,000 steps,** as if one part had all of its steps, just as
  an alternation counts at its busiest choice. So `a*2000/2 b` is refused, though no cycle of it has
  more than 1,001.
- **A sound that crosses the edge of a part is cut there.** Its first piece is a hit, and the later
  ones are held. A held piece is never struck, and pieces are never joined. Its full length is the
  length that the sound would have if nothing had cut it. Rests are simply cut.
- **The signs after a step have an order:** its stars, slashes and spreads, applied left to right, then
  one `@`, any `_`, one `!` with a number, and any plain `!`. Their numbers are whole, from 1 to 2,000.
- **Layers coincide where hits start together.** A hit that's only still sounding doesn't count, and
  nor does a held piece.
- **"The same events" are the same names, starts, lengths, held pieces and full lengths,** whichever
  layer plays them. So `<a b>, <b a>` repeats every cycle, and the page adds that its brackets take
  two. Rests aren't events, so `<~ [~ ~]>` repeats every cycle too.
- **The ruler follows the first outermost division that isn't slowed,** and is in quarters if there's
  none. So `[c e g]/3, bd*5` is in fifths. A `/1` slows nothing.
- **The ruler follows the largest of a list's numbers,** so `hh*<2 4>` is in quarters, and `hh*<2 3>`
  in thirds.
- **Other signs, such as `?` and `|`, are refused** with a message, and never guessed at. So are
  brackets in place of a number, as in `bd/<1 2>` or `hh*[2 4]`, apart from a star's list.
- **A name can have `: # . - _ '` after its first character,** for `bd:3` or `c'maj`. So `0..3` and
  `bd_` are each one sound, with no warning, though a Tidal user may have meant more. A number can be
  followed by `_`, as in `bd*2_`, but can't have one inside it.
- **A bracket can't touch a `:` or `'` at the end of a name,** so `bd:<0 3>` and `c'[maj min]` are
  refused. Write `<bd:0 bd:3>`. That's all that is caught: after a space or any other name, a bracket is
  the next step, with no warning. So `bd: <0 3>`, `bd[sn cp]` and `c#<3 4>` are each two steps.
- **A `]` or `>` that doesn't match the innermost open bracket** is marked if none of its own kind is
  open. Otherwise the innermost open bracket is marked, as needing to be closed first. That can't always
  find the slip: in `<[bd <sn cp>> hh] rim>` it marks the `[`, though there's one `>` too many.
- **A line break counts as a space,** so a line that was wrapped still works. But two patterns that
  are pasted together become one sequence, with no warning.
- **Invisible characters are ignored between steps,** since chat programs add them. One that's inside
  a word is refused.

## Where the music plays

- **Play starts at the marked cycle** if that's on the page that's showing, and otherwise at the top
  of the page.
- **Going to a cycle while it plays moves the music to that cycle's start.** Turning a page moves it to
  the same point in the page's first cycle.
- **Changing the line while it plays keeps the music's place,** in the cycle of the same number or the
  one that this repeats, and the page follows. That holds for each keystroke that leaves a good line, so
  typing through a line with a shorter repeat brings the place into that repeat. Changing the line while
  it's stopped goes back to the first page, and any new good line clears the mark.
- **What's heard is the row that the playhead is crossing.** But sounds are booked 0.12 seconds ahead,
  and those still play after a jump or a change. After a jump, the playhead waits for them.

## The rules, and what's proved

The page first reads a line into a tree of its steps and brackets, and site/src/meaning.stet defines
what that tree plays. It's proved that any cycle, however far off, unfolds into exactly those sounds
and rests. The rules below are proved too, for every such tree. Reading the line and drawing the
answer are only tested.

- **Starts and lengths are exact fractions,** in lowest terms (fraction.stet, span.stet).
- **Hits, held pieces and rests fill their parent exactly,** whatever the weights. Before any cut, a
  step's length goes by its weight, and steps meet end to end. At any depth of nesting, something is
  under way at every instant of a step and nothing spills out of it. Unless the step has a comma in
  it, that's exactly one thing (span.stet, laws.stet).
- **Slowing loses and doubles nothing.** Laid end to end, a slowed step's parts play just what the
  step would, stretched out. Each sound is struck once, at the same point in the step (slowing.stet).
- **A star's repeats share its space equally and fill it exactly, whichever number is picked.** It
  takes its numbers in order, once for each copy, and what's under it has moved on once for each
  repeat so far. A star with one number plays that many every time (laws.stet, star.stet).
- **A nested alternation advances only when it's chosen.** A choice, or each copy of one, has moved on
  once for each earlier time that it was picked (laws.stet).
- **The stated repeat length brings back the same hits and held pieces,** with the same full lengths,
  from every cycle, even if it has more digits than a machine's integers. The search for a shorter one
  compares at most 500 pairs of cycles, and fewer for a busy pattern (period.stet, repeat.stet).
- **The instants that get a marker** are exactly those at which two or more of that row's hits start.
  Held pieces don't count (meeting.stet, score.stet).
- **Each row is its own cycle.** A page of rows has consecutive cycles, with none left out, up to its
  size or the end of the repeat. Where the page says that one cycle sounds the same as another, it
  does, and going to any cycle leads to a page with one that sounds like it (score.stet).
- **A hit's explanation names the brackets that placed it,** from the whole line down to that very
  piece, and skips none. For each bracket, it finds the right step, layer, choice, number, repeat or
  part, when that starts and ends, and how often the bracket has played before. Numbering them, as in
  "Step 3 of 5", is only tested (trail.stet, star.stet).
- **A hit is said to coincide with just the others that start with it,** and a held piece with none
  (explanation.stet).
- **A spread is as even as it can be,** at any size. It has the hits and slots that it asks for, and
  no stretch of slots has two more hits than another that's as long, even across its end. It starts
  on a hit if it has one, and a rotation starts the same ring of slots further in (spread.stet).
- **The limits on steps hold in every cycle.** An accepted pattern never has more than 2,000 steps in
  one, a step under a billionth of one, or a sound over a billion cycles long. The check for too busy,
  too fine and too slow only refuses a pattern if some part of it is over a limit, with each
  alternation at its worst choice, each star at its largest number and each slowed step counted whole.
  That the message names the right limit is only tested (pattern.stet, extent.stet).
- **No text crashes the reader, and an accepted pattern unfolds without a crash.** That covers any
  cycle or page of rows, the search for the repeat, and tracing a hit to its brackets.

### Where the proofs stop

- They begin at the tree. Of reading, it's only proved that it doesn't crash, and that the parts of
  the tree lie in order in the text. A reader that misread a line, or refused every line, would pass.
  Which numbers a star or a spread gets, and that `<c@2 e>` slows its `c`, are part of reading.
- They end before the screen. They don't cover which pattern, page or hit is showing, the cycle number
  that someone types, what's drawn, or how anything is put into words.
- The proofs against crashes cover only the jobs named above, and leave out running out of stack or
  memory. Elsewhere, as in the summary, the ruler or playback, a bad index or an overflow is checked
  at run time, and stops that part of the page.
- The other proofs are about calls that return. Only unfolding a cycle is proved to end.
- They rely on the claims of Stet's own libraries, such as its big integers.

## What's only tested

- Reading the text into the right tree, the messages for mistakes, and the limits on a text's length
  and nesting. The deepest pattern is tried in Chromium, to see that the stack is enough.
- That a spread is Bjorklund's, and not another rotation that's just as even. That's tried for every
  spread of up to 20 slots, and for generated ones of up to 2,000.
- That the repeat length is the shortest. The search for a shorter one has a budget, and the page
  says when that ran out. The length is then still right, but may not be the least: `<a b a b>` beside
  alternations of 5, 7 and 11 is given as 1,540 cycles, where 770 would do, and `<a!2000>` as 2,000.
- The words and sums of an explanation, the signs that it lights up, the lanes, the ruler, and how
  often each alternation, slowed step or star's list comes round. One that's inside another is counted
  in whole laps of the outer one, so `<a b>*<2 4>` gives both as every 2.
- That a sound is cut only at the edges of parts, and which piece is explained after going to a cycle.
- The drawing and printing. Page tests read back the figures and lists, and measure where hits,
  markers and the playhead are. Scripts in test/ look at the pixels, to see that no label is cut off
  and that every mark shows with colors forced. They use Chromium's imitation of a light and a dark
  scheme, and no real system's.
- Where the music is after Play, a jump, a page turn or an edit. A script also notes which pitches are
  booked.
- Which hits are played and when, and that they stay in order if the page stalls. It's only proved
  that the playhead passes on nothing but hits, and that a crowded tick leaves out those with the
  shortest full lengths. What comes out of the loudspeaker has no test.

A slow model (sketch.tests) plays generated patterns cycle by cycle, counts each bracket's turns, and
shares no code with the page. It writes every copy out, and cuts a slowed step up after playing it.
Its patterns use all of the notation, with up to 8 slots or shares, and up to 4 parts or numbers in
a list. Unfolding, the repeat length, explanations and playback are compared with it, and so are the
rows that are drawn for six of its lines.

## Limits

A pattern is refused, with a message, if it's over 4,000 bytes, has a number over 2,000 or about 100
levels of nesting, or could put more than 2,000 steps in a cycle. Copies count as steps, and whatever
is slowed must itself be within the limits. It's too fine if the divisions along one nesting, counted
in shares, multiply to over a billion, and too slow if the slowings do.

A piece's name is shown whole, or ends in `…`, or is left out, as its width allows. Its time is only
shown if all of it fits beside the name. Its tooltip has both.

The repeat length has no limit. A long one is drawn up to 16 rows at a time, and you can go to any
cycle by its number. That marks its row, brings it into view and explains its first hit. If it has no
hit, its first held piece is explained, or else its first rest. A ruler that's too narrow for all of
its labels shows every other one.

Copies are counted and never written out, so billions of choices are drawn as quickly as two. What
takes time is 2,000 steps that are each nested about 100 deep, which takes 2 to 4 seconds. If each of
those levels is a star with a long list of a different length, it's about 9.

The sounds are synthesized. Common drum names such as `bd`, `sn`, `hh` and `cp` get a drum, names
such as `f#3` get that note, and any other gets a note that's made up from its letters. No more than
16 sounds start in one tick of about 16 ms, though all are drawn. The shortest are left out first.

## The code

It's all in site/src. The rules have no vars or views, and run from parse, steps, star and pattern
through unfold, repeat, meeting and trail to score. The longer proofs are in site/src/proofs. session,
player, speaker and link hold the state. Edits and moves between pages go through player, which keeps
the music in step. app and the files that it imports are the views, most with a style sheet beside
them.

Of Stet's parts, the page uses the look, icons, toasts, tooltips and shortcuts. It leaves out these:

- extra/code_view's `CodeField` can't color this notation, or light up a hit's brackets.
- extra/tree_view shows a whole tree, where a hit's explanation is one path that's drawn to scale.
- extra/data_table is for columns, and the rows here are timelines.
- extra/zoomable would enlarge a row's height too. Each bar of the explanation is a close-up instead.
- widgets/dialog's sheet is modal, and on a phone the hits have to stay within reach of a tap.
