// What the notation means. This is the definition that the claims are about, and it never runs.
//
// Each node has its own count of *turns*, which is how many times it has been played before. The
// whole pattern takes one turn in each cycle.
import ./node { Node, Source }

// The time from from/parts to to/parts of a cycle.
pub spec data Frame { from: Int, to: Int, parts: Int }

pub spec fn whole_frame() -> Frame { Frame { from: 0, to: 1, parts: 1 } }

pub spec fn Frame.is_proper(self) -> Bool { 0 <= @from < @to <= @parts }

// Divides the frame into `count` equal steps, and gives the one at `position`.
pub spec fn Frame.step(self, position: Int, count: Int) -> Frame {
  from = @from * count + position * (@to - @from)
  Frame { from, to: from + @to - @from, parts: @parts * count }
}

// A sound, or a rest if it has no name.
pub spec data Event { name: Text?, source: Source, frame: Frame }

// What a node plays on one of its turns, when it's given this frame to fill.
pub spec fn events(node: Node, turn: Int, frame: Frame) -> [Event] {
  require turn >= 0

  match node.shape {
    :sound(name) => [Event { name, source: node.source, frame }]
    :rest => [Event { name: none, source: node.source, frame }]
    :layers(layers) => layers.flat_map(layer => events(layer, turn, frame))
    :alternation(choices) => events(choices[turn % choices.size], turn / choices.size, frame)
    else => first_steps(node, turn, frame, division(node))
  }
}

// How many equal steps a node divides its span into.
pub spec fn division(node: Node) -> Int {
  match node.shape {
    :sequence(steps) => steps.size
    :repeat(_, times) => times
    :spread(_, slots) => slots.size
    :sound(_) | :rest | :layers(_) | :alternation(_) => 1
  }
}

// What the first `done` steps play, for a node that divides its span.
pub spec fn first_steps(node: Node, turn: Int, frame: Frame, done: Int) -> [Event] {
  require turn >= 0, 0 <= done <= division(node)

  if done == 0 { return [] }
  (last, count) = (done - 1, division(node))
  first_steps(node, turn, frame, last) + one_step(node, turn, last, frame.step(last, count))
}

// What the step at `position` plays, in the span that's its own.
pub spec fn one_step(node: Node, turn: Int, position: Int, frame: Frame) -> [Event] {
  require turn >= 0, 0 <= position < division(node)

  match node.shape {
    :sequence(steps) => events(steps[position], turn, frame)
    :repeat(repeated, times) => events(repeated, turn * times + position, frame)
    :spread(hit, slots) if slots[position] => events(hit, turn, frame)
    else => [Event { name: none, source: node.source, frame }]
  }
}
