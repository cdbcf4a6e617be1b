// Generated patterns, and a slow model that plays them. The model shares no code with the page. It
// plays the cycles in order, adds up fractions as it goes, and has each alternation remember
// whose go it is.

import random

pub type Sketch =
  | word(Text)
  | row(List<Sketch>)
  | together(List<Sketch>)
  | taking_turns(next: Int, choices: List<Sketch>)
  | repeated(Sketch, Int)
  | two_of_three(Sketch)

// Generated trees are mostly tiny, so this grows a bushy one from a seed.
pub fn Sketch.new(seed: u64) -> Sketch {
  var dice = random.new(seed)
  grow(edit dice, 4)
}

fn grow(edit dice: random.Rng, depth: Int) -> Sketch {
  kind = if depth == 0 { 0 } else { dice.below(8) }
  if kind == 0 { return :word(["a", "b", "c", "~"][dice.below(4)]) }
  if kind == 1 {
    return :repeated(grow(edit dice, depth - 1), 1 + dice.below(4))
  }

  if kind == 2 { return :two_of_three(grow(edit dice, depth - 1)) }

  var children = List<Sketch>()
  for _ in 0..=dice.below(3) { children.push(grow(edit dice, dice.below(depth))) }
  match kind {
    3 | 4 => :row(children)
    5 => :together(children)
    else => :taking_turns(0, children)
  }
}

pub fn Sketch.written(self) -> Text {
  match self {
    :word(word) => word
    :row(steps) => "[{steps.map(step => step.written()).join(" ")}]"
    :together(layers) => "[{layers.map(layer => layer.written()).join(", ")}]"
    :taking_turns(_, choices) => "<{choices.map(choice => choice.written()).join(" ")}>"
    :repeated(inner, times) => "{inner.written()}*{times}"
    :two_of_three(inner) => "{inner.written()}(2,3)"
  }
}

// Every length in a sketch is a whole number of these.
pub const ticks_in_a_cycle = 12 * 12 * 12 * 12

pub data Note { word: Text, start: Int, length: Int }

pub fn Sketch.play_next_cycle(edit self) -> List<Note> { @play(0, ticks_in_a_cycle) }

fn Sketch.play(edit self, start: Int, length: Int) -> List<Note> {
  var notes = List<Note>()
  match edit self {
    :word(word) => notes.push(Note { word, start, length })
    :row(steps) => {
      each = length / steps.size
      for i in 0..steps.size { notes.append(steps[i].play(start + i * each, each)) }
    }
    :together(layers) => for edit layer in layers { notes.append(layer.play(start, length)) }
    :taking_turns(next, choices) => {
      notes = choices[next].play(start, length)
      next = (next + 1) % choices.size
    }
    :repeated(inner, times) => for i in 0..times {
      notes.append(inner.play(start + i * length / times, length / times))
    }
    :two_of_three(inner) => {
      third = length / 3
      first = inner.play(start, third)
      notes = first + first.map(note => Note { ..note, start: note.start + third })
      notes.push(Note { word: "~", start: start + 2 * third, length: third })
    }
  }

  notes
}
