// What the notation means. This is the definition that the claims are about, and it never runs.
//
// Each node has its own count of *turns*, which is how many times it has been played before. The
// whole pattern takes one turn in each cycle.
import ./node { Node, Source }

// A sound, or a rest if it has no name, from index/parts to (index + 1)/parts of its cycle.
pub spec data Event { name: Text?, source: Source, index: Int, parts: Int }

// What a node plays on one of its turns, when it's given the span at `index` out of `parts`.
pub spec fn events(node: Node, turn: Int, index: Int, parts: Int) -> [Event] {
  require turn >= 0

  match node.shape {
    :sound(name) => [Event { name, source: node.source, index, parts }]
    :rest => [Event { name: none, source: node.source, index, parts }]
    :layers(layers) => layers.flat_map(layer => events(layer, turn, index, parts))
    :alternation(choices) => events(choices[turn % choices.size], turn / choices.size, index, parts)
    else => first_steps(node, turn, index, parts, division(node))
  }
}

// How many equal steps a node divides its span into.
pub spec fn division(node: Node) -> Int {
  match node.shape {
    :sequence(steps) => steps.size
    :repeat(_, times) => times
    :spread(_, slots) => slots.size
    :sound(_) | :rest | :layers(_) | :alternation(_) => 1
  }
}

// What the first `done` steps play, for a node that divides its span.
pub spec fn first_steps(node: Node, turn: Int, index: Int, parts: Int, done: Int) -> [Event] {
  require turn >= 0, 0 <= done <= division(node)

  if done == 0 { return [] }
  (last, count) = (done - 1, division(node))
  first_steps(node, turn, index, parts, last)
    + one_step(node, turn, last, index * count + last, parts * count)
}

// What the step at `position` plays, in the span that's its own.
pub spec fn one_step(node: Node, turn: Int, position: Int, index: Int, parts: Int) -> [Event] {
  require turn >= 0, 0 <= position < division(node)

  match node.shape {
    :sequence(steps) => events(steps[position], turn, index, parts)
    :repeat(repeated, times) => events(repeated, turn * times + position, index, parts)
    :spread(hit, slots) if slots[position] => events(hit, turn, index, parts)
    else => [Event { name: none, source: node.source, index, parts }]
  }
}
