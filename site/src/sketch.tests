// Generated patterns, and a slow model that plays them. The model shares no code with the page. It
// plays the cycles in order, adds up fractions as it goes, and has each alternation remember
// whose go it is. A star sends each number that it has played to the back of its queue. A slowed
// step plays a whole turn at once, and keeps the parts that are still to come. Each bracket counts
// how often it has been played, and leaves a mark on its notes.

import random

// The last three fields are about a step's place in its row. `signs` is written after its text, and
// `copy_of` is (2, 3) for the second of three copies, each of which is a sketch of its own.
pub type Sketch {
  pub text: Text,
  form: Form,
  times_played: Int = 0,
  weight: Int = 1,
  copy_of: (Int, Int) = (1, 1),
  signs: Text = "",
}

type Form =
  | word
  | row(List<Sketch>)
  | together(List<Sketch>)
  | taking_turns(next: Int, goes_had: Int, choices: List<Sketch>)
  | repeated(Sketch, queue: List<StarNumber>)
  | spaced_out(Sketch, List<Bool>)
  | slowed(Sketch, parts: Int, waiting: List<Part>)

// A plain star's number has no title.
data StarNumber { times: Int, title: Text? = none }

// One part of a slowed step, and the length that it was cut to.
data Part { notes: List<MarkedNote>, length: Int }

// No cycle of a sketch has more notes than this, so the page has to accept every one.
const most_notes = 1_000

// Generated trees are mostly tiny, so this grows a bushy one from a seed.
pub fn Sketch.new(seed: u64) -> Sketch {
  var dice = random.new(seed)
  depth = 2 + dice.below(4)
  grow_group(edit dice, :bare, depth, most_notes)
}

type Wrapping = bare | square | angle

// Grows a whole line, or what's in a bracket: some layers, each of which has some steps.
fn grow_group(edit dice: random.Rng, wrapping: Wrapping, depth: Int, room: Int) -> Sketch {
  layer_count = min([1, 1, 1, 1, 2, 2, 3][dice.below(7)], room)
  var layers = List<Sketch>(), is_lone_step = layer_count == 1
  for _ in 0..layer_count {
    step_count = min(1 + dice.below(3), room / layer_count)
    var steps = List<Sketch>(), spare_shares = if wrapping == :angle { 2 } else { 8 - step_count }
    for _ in 0..step_count {
      step_depth = if wrapping == :bare { depth - 1 - dice.below(2) } else { dice.below(depth) }
      weight = if dice.below(5) == 0 { 1 + dice.below(spare_shares + 1) } else { 1 }
      spare_shares -= weight - 1
      step_room = room / layer_count / step_count
      copies = if dice.below(5) == 0 {
        min(1 + dice.below(spare_shares / weight + 1), step_room)
      } else {
        1
      }

      spare_shares -= (copies - 1) * weight
      step = grow_step(edit dice, step_depth, step_room / copies)
      heavier = weighted(edit dice, step, weight, wrapping)
      steps.append(copied(edit dice, heavier, copies))
    }

    is_plain_step = steps.size == 1 and steps[0].weight == 1
    if not is_plain_step { is_lone_step = false }
    layers.push(if is_plain_step { steps[0] } else { in_a_row(steps, wrapping) })
  }

  inside = if layer_count > 1 {
    text = layers.map(layer => layer.text).join(any_comma(edit dice))
    Sketch { text, form: :together(layers) }
  } else if is_lone_step and wrapping != :bare {
    in_a_row(layers, wrapping)
  } else {
    layers[0]
  }

  match wrapping {
    :bare => inside
    :square => Sketch { ..inside, text: "[{inside.text}]" }
    :angle => Sketch { ..inside, text: "<{inside.text}>" }
  }
}

// A weight is written with an @, with underscores, or with both.
fn weighted(edit dice: random.Rng, take step: Sketch, weight: Int, wrapping: Wrapping) -> Sketch {
  if weight == 1 { return step }
  number = dice.below(weight + 1)
  signs = (if number == 0 { "" } else { "@{number}" }) + " _".repeat(weight - max(number, 1))
  if wrapping == :angle {
    Sketch { text: step.text + signs, form: :slowed(step, weight, []), weight }
  } else {
    Sketch { ..step, weight, signs }
  }
}

// Copies are written with a number, with plain exclamation marks, or with both.
fn copied(edit dice: random.Rng, step: Sketch, copies: Int) -> List<Sketch> {
  if copies == 1 { return [step] }
  number = dice.below(copies + 1)
  plain = [" !", "!"][dice.below(2)].repeat(copies - max(number, 1))
  signs = step.signs + (if number == 0 { "" } else { "!{number}" }) + plain
  List.filled_by(copies, i => Sketch { ..step, signs, copy_of: (i + 1, copies) })
}

fn in_a_row(steps: List<Sketch>, wrapping: Wrapping) -> Sketch {
  Sketch {
    text: steps.filter(step => step.copy_of.0 == 1).map(step => step.text + step.signs).join(" "),
    form: if wrapping == :angle { :taking_turns(0, 0, steps) } else { :row(steps) },
  }
}

fn any_comma(edit dice: random.Rng) -> Text { [",", ", ", " , "][dice.below(3)] }

fn grow_step(edit dice: random.Rng, depth: Int, room: Int) -> Sketch {
  match if depth == 0 { 0 } else { dice.below(9) } {
    0 => Sketch { text: ["a", "b", "c", "~"][dice.below(4)], form: :word }
    1 if dice.below(2) == 0 => grow_list(edit dice, depth, room)
    1 => {
      times = min(1 + dice.below(4), room)
      inner = grow_step(edit dice, depth - 1, room / times)
      Sketch { text: "{inner.text}*{times}", form: :repeated(inner, [StarNumber { times }]) }
    }
    2 => grow_spread(edit dice, depth, room)
    3 | 4 | 5 => grow_group(edit dice, :square, depth, room)
    6 | 7 => grow_group(edit dice, :angle, depth, room)
    else => {
      parts = 1 + dice.below(4)
      inner = grow_step(edit dice, depth - 1, room)
      Sketch { text: "{inner.text}/{parts}", form: :slowed(inner, parts, []) }
    }
  }
}

// A star with a list, which has up to four numbers once its copies are written out.
fn grow_list(edit dice: random.Rng, depth: Int, room: Int) -> Sketch {
  size = 1 + dice.below(4)
  var words = List<Sketch>(), numbers = List<Int>()
  while words.size < size {
    times = min(1 + dice.below(4), room)
    copies = if dice.below(3) == 0 { 1 + dice.below(size - words.size) } else { 1 }
    words.append(copied(edit dice, Sketch { text: "{times}", form: :word }, copies))
    numbers.grow_by(copies, times)
  }

  queue = List.filled_by(size, i => StarNumber {
    times: numbers[i],
    title: step_title("Number", i, words),
  })

  inner = grow_step(edit dice, depth - 1, room / (numbers.max() else 1))
  Sketch { text: "{inner.text}*<{in_a_row(words, :angle).text}>", form: :repeated(inner, queue) }
}

// A spread may be empty or full, and its rotation may go more than once round.
fn grow_spread(edit dice: random.Rng, depth: Int, room: Int) -> Sketch {
  slots = min(1 + dice.below(8), room)
  hits = dice.below(slots + 1)
  rotation = if dice.below(2) == 0 { none } else { some(dice.below(2 * slots + 1)) }
  numbers = [some(hits), some(slots), rotation].filter_map(number => "{try number}")
  inner = grow_step(edit dice, depth - 1, room / slots)
  Sketch {
    text: "{inner.text}({numbers.join(any_comma(edit dice))})",
    form: :spaced_out(inner, dealt(hits, slots, rotation else 0)),
  }
}

// Bjorklund's algorithm as it's done by hand, with a pile for every slot.
pub fn dealt(hits: Int, slots: Int, rotation: Int) -> List<Bool> {
  var piles = List.filled(hits, Text("x")), spare = List.filled(slots - hits, Text("."))
  while piles.size > 1 and spare.size > 1 {
    pairs = min(piles.size, spare.size)
    left_over = piles[pairs..] + spare[pairs..]
    piles = List.filled_by(pairs, i => "{piles[i]}{spare[i]}")
    spare = left_over
  }

  line = (piles + spare).join("")
  List.filled_by(slots, i => line[(i + rotation) % slots] == 'x')
}

// A sketch divides time up to five times over, into up to 8 shares, so each length is a whole
// number of these.
pub const ticks_in_a_cycle = 840 * 840 * 840 * 840 * 840

pub data Note { word: Text, start: Int, length: Int, full_length: Int, is_held: Bool = false }

// What a listener hears, whichever layer plays it.
pub fn audible(notes: [Note]) -> List<Note> {
  notes
    .filter(note => note.word != "~")
    .sorted_by(note => (note.start, note.length, note.full_length, note.is_held, note.word[..]))
}

pub fn struck(notes: [Note]) -> List<Note> {
  notes.filter(note => note.word != "~" and not note.is_held)
}

// A bracket that a note passed through, on its `turn`th playing, and the time that it gave the
// note. `pick` is the title of the number that a star took from its list.
pub data Mark { text: Text, title: Text, pick: Text? = none, turn: Int, start: Int, length: Int }

// The outermost mark is first.
pub data MarkedNote { note: Note, marks: List<Mark> = [] }

pub fn Sketch.play_next_cycle(edit self) -> List<Note> {
  @mark_next_cycle().map(marked => marked.note)
}

pub fn Sketch.mark_next_cycle(edit self) -> List<MarkedNote> { @play(0, ticks_in_a_cycle) }

fn Sketch.play(edit self, start: Int, length: Int) -> List<MarkedNote> {
  @times_played += 1
  whole = Mark { text: @text, title: "", turn: @times_played, start, length }
  var notes = List<MarkedNote>()
  match edit @form {
    :word =>
      notes.push(MarkedNote { note: Note { word: @text, start, length, full_length: length } })
    :row(steps) => {
      share = length / steps.sum(step => step.weight)
      var at = start
      for i in 0..steps.size {
        mark = Mark {
          ..whole.of_step("Step", i, steps),
          start: at,
          length: share * steps[i].weight,
        }

        notes.append(mark.on(steps[i].play(mark.start, mark.length)))
        at += mark.length
      }
    }
    :together(layers) => for i in 0..layers.size {
      notes.append(whole.titled("Layer", i, layers.size).on(layers[i].play(start, length)))
    }
    :taking_turns(next, goes_had, choices) => {
      mark = whole.of_step("Choice", next, choices)
      notes = mark.on(choices[next].play(start, length))
      goes_had += 1
      if goes_had == choices[next].weight { (next, goes_had) = ((next + 1) % choices.size, 0) }
    }
    :repeated(inner, queue) => {
      number = queue.remove(0)
      for i in 0..number.times {
        mark = Mark { ..whole.part("Repeat", i, number.times), pick: number.title }
        notes.append(mark.on(inner.play(mark.start, mark.length)))
      }

      queue.push(number)
    }
    :slowed(inner, parts, waiting) => {
      if waiting.is_empty() {
        waiting = cut_up(inner.play(0, length * parts), parts, length)
      }

      mark = whole.titled("Part", parts - waiting.size, parts)

      // Under a star's list, the place that a part has to fill may not be as long as the last one.
      next = waiting.remove(0)
      notes =
        mark.on(next.notes.map(marked => marked.stretched(next.length, length).delayed(start)))
    }
    :spaced_out(inner, slots) => {
      hit = inner.play(start, length / slots.size)
      var hits_so_far = 0
      for i, is_hit in slots {
        var mark = whole.part("Slot", i, slots.size)
        if is_hit {
          hits_so_far += 1
          mark.title.add(", hit {hits_so_far} of {slots.count(slot => slot)}")
          notes.append(mark.on(hit.map(marked => marked.delayed(mark.start - start))))
        } else {
          mark.title.add(", left empty")
          rest = Note {
            word: "~",
            start: mark.start,
            length: mark.length,
            full_length: mark.length,
          }

          notes.push(MarkedNote { note: rest, marks: [mark] })
        }
      }
    }
  }

  notes
}

// Cuts what was played from time 0 into parts of this length, and starts each of them at 0.
fn cut_up(played: [MarkedNote], parts: Int, length: Int) -> List<Part> {
  List.filled_by(parts, i => Part {
    notes: played.filter_map(marked => marked.delayed(-i * length).trimmed(length)),
    length,
  })
}

// What's left of a note between time 0 and `end`.
fn MarkedNote.trimmed(self, end: Int) -> MarkedNote? {
  (start, length) = overlap(@note.start, @note.length, end)
  if length <= 0 { return none }
  is_held = @note.word != "~" and (@note.is_held or @note.start < 0)
  marks = @marks.map(mark => {
    (mark_start, mark_length) = overlap(mark.start, mark.length, end)
    Mark { ..mark, start: mark_start, length: mark_length }
  })

  MarkedNote { note: Note { ..@note, start, length, is_held }, marks }
}

fn overlap(start: Int, length: Int, end: Int) -> (Int, Int) {
  (max(start, 0), min(start + length, end) - max(start, 0))
}

fn Mark.titled(self, noun: Str, i: Int, count: Int) -> Mark {
  Mark { ..self, title: "{noun} {i + 1} of {count}" }
}

fn Mark.of_step(self, noun: Str, i: Int, steps: [Sketch]) -> Mark {
  Mark { ..self, title: step_title(noun, i, steps) }
}

fn step_title(noun: Str, i: Int, steps: [Sketch]) -> Text {
  var title = "{noun} {i + 1} of {steps.size}"
  (copy_number, copies) = steps[i].copy_of
  if copies > 1 { title.add(", copy {copy_number} of {copies}") }
  if steps.any(step => step.weight > 1) {
    title.add(", {steps[i].weight} of {steps.sum(step => step.weight)} shares")
  }

  title
}

fn Mark.part(self, noun: Str, i: Int, count: Int) -> Mark {
  Mark { ..@titled(noun, i, count), start: @start + i * (@length / count), length: @length / count }
}

fn Mark.on(self, take notes: List<MarkedNote>) -> List<MarkedNote> {
  for edit marked in notes { marked.marks.insert(0, self) }
  notes
}

fn MarkedNote.delayed(self, ticks: Int) -> MarkedNote {
  MarkedNote {
    note: Note { ..@note, start: @note.start + ticks },
    marks: @marks.map(mark => Mark { ..mark, start: mark.start + ticks }),
  }
}

fn MarkedNote.stretched(self, from: Int, to: Int) -> MarkedNote {
  MarkedNote {
    note: Note {
      ..@note,
      start: scaled(@note.start, from, to),
      length: scaled(@note.length, from, to),
      full_length: scaled(@note.full_length, from, to),
    },
    marks: @marks.map(mark => Mark {
      ..mark,
      start: scaled(mark.start, from, to),
      length: scaled(mark.length, from, to),
    }),
  }
}

fn scaled(ticks: Int, from: Int, to: Int) -> Int { Int(i128(ticks) * to / from) }

fn Sketch.parts(self) -> List<Sketch> {
  inner: List<Sketch> = match @form {
    :word => []
    :row(sketches) | :together(sketches) | :taking_turns(_, _, sketches) => sketches
    :repeated(sketch, _) | :spaced_out(sketch, _) | :slowed(sketch, _, _) => [sketch]
  }

  [copy self] + inner.flat_map(sketch => sketch.parts())
}

test "sketches are written in all the ways that real lines are" {
  lines = List.filled_by(100, seed => Sketch(u64(seed)))
  parts = lines.flat_map(line => line.parts())
  expect lines.any(line => line.form is :row(steps) and line.text.starts_with(steps[0].text))
  expect lines.any(line => line.form is :together(layers) and line.text.starts_with(layers[0].text))
  expect parts.any(part => part.form is :taking_turns(_, _, _) and not part.text.has('<'))
  expect parts.any(part => part.form is :spaced_out(_, slots) and slots.has(true) and not slots[0])
  expect parts.any(part => part.form is :spaced_out(_, slots) and not slots.has(true))
  expect parts.any(part => part.form is :spaced_out(_, slots) and slots.size == 8)
  expect parts.any(part => part.form is :slowed(inner, 3, _) and inner.form is :row(_))
  expect parts.any(part => part.signs.has('@') and part.signs.has('_'))
  expect parts.any(part => part.form is :slowed(_, _, _) and part.weight > 1)
  expect parts.any(part => part.copy_of.1 > 1 and part.weight > 1)
  expect parts.any(part => part.form is :taking_turns(_, _, choices) and choices[0].copy_of.1 > 1)
  expect parts.any(part => part.form is :repeated(_, queue) and queue[0].title is none)
  expect parts.any(
    part => part.form is :repeated(_, [first, second, ..]) and first.times != second.times
  )
  expect parts.any(part => part.form is :repeated(_, queue) and (queue[0].title else "").has(','))
}
