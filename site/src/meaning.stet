// What the notation means. This is the definition that the claims are about, and it never runs.
//
// Each node has its own count of *turns*, which is how many times it has been played before. The
// whole pattern takes one turn in each cycle.
import ./node { Node, Source }

// A node's time, counted in `parts` of a cycle. The node is laid out over the `full_size` that
// begins at `full_from`, but only what lies between `from` and `to` is played. The two are the same
// unless slowing has cut it.
pub spec data Frame { from: Int, to: Int, full_from: Int, full_size: Int, parts: Int }

pub spec fn whole_frame() -> Frame {
  Frame { from: 0, to: 1, full_from: 0, full_size: 1, parts: 1 }
}

pub spec fn Frame.is_proper(self) -> Bool {
  0 <= @from < @to <= @parts and @full_from <= @from and @to <= @full_from + @full_size
}

// Divides the frame into `count` equal steps, and gives the one at `position`.
pub spec fn Frame.step(self, position: Int, count: Int) -> Frame {
  full_from = @full_from * count + position * @full_size
  Frame {
    from: max(@from * count, full_from),
    to: min(@to * count, full_from + @full_size),
    full_from,
    full_size: @full_size,
    parts: @parts * count,
  }
}

pub spec fn Frame.is_cut_away(self) -> Bool { @from >= @to }

// Lays something out `count` times as long, so that the frame has just its part at `position`.
pub spec fn Frame.stretched(self, position: Int, count: Int) -> Frame {
  Frame { ..self, full_from: @full_from - position * @full_size, full_size: @full_size * count }
}

// A sound, or a rest if it has no name.
pub spec data Event { name: Text?, source: Source, frame: Frame }

// A sound is struck where it begins, so a piece that's lost its beginning isn't a hit. It's held.
pub spec fn Event.is_hit(self) -> Bool { @name is not none and @frame.from == @frame.full_from }

// What a node plays on one of its turns, when it's given this frame to fill.
pub spec fn events(node: Node, turn: Int, frame: Frame) -> [Event] {
  require turn >= 0

  match node.shape {
    :sound(name) => [Event { name, source: node.source, frame }]
    :rest => [Event { name: none, source: node.source, frame }]
    :layers(layers) => layers.flat_map(layer => events(layer, turn, frame))
    :alternation(choices) => events(choices[turn % choices.size], turn / choices.size, frame)
    :slow(slowed, parts) => events(slowed, turn / parts, frame.stretched(turn % parts, parts))
    else => first_steps(node, turn, frame, division(node))
  }
}

// How many equal steps a node divides its span into.
pub spec fn division(node: Node) -> Int {
  match node.shape {
    :sequence(steps) => steps.size
    :repeat(_, times) => times
    :spread(_, slots) => slots.size
    :sound(_) | :rest | :layers(_) | :alternation(_) | :slow(_, _) => 1
  }
}

// What the first `done` steps play, for a node that divides its span.
pub spec fn first_steps(node: Node, turn: Int, frame: Frame, done: Int) -> [Event] {
  require turn >= 0, 0 <= done <= division(node)

  if done == 0 { return [] }
  (last, count) = (done - 1, division(node))
  first_steps(node, turn, frame, last) + one_step(node, turn, last, frame.step(last, count))
}

// What the step at `position` plays, in the span that's its own.
pub spec fn one_step(node: Node, turn: Int, position: Int, frame: Frame) -> [Event] {
  require turn >= 0, 0 <= position < division(node)

  if frame.is_cut_away() { return [] }
  match node.shape {
    :sequence(steps) => events(steps[position], turn, frame)
    :repeat(repeated, times) => events(repeated, turn * times + position, frame)
    :spread(hit, slots) if slots[position] => events(hit, turn, frame)
    else => [Event { name: none, source: node.source, frame }]
  }
}
