// What the notation means. This is the definition that the claims are about, and it never runs.
//
// Each node has its own count of *turns*, which is how many times it has been played before. The
// whole pattern takes one turn in each cycle.
import ./node { Node, Source }
import ./star { Star }
import ./steps { Steps }

// A node's time, counted in `parts` of a cycle. The node is laid out over the `full_size` that
// begins at `full_from`, but only what lies between `from` and `to` is played. The two are the same
// unless slowing has cut it.
pub spec data Frame { from: Int, to: Int, full_from: Int, full_size: Int, parts: Int }

pub spec fn whole_frame() -> Frame {
  Frame { from: 0, to: 1, full_from: 0, full_size: 1, parts: 1 }
}

pub spec fn Frame.is_proper(self) -> Bool {
  0 <= @from < @to <= @parts and @full_from <= @from and @to <= @full_from + @full_size
}

// Divides the frame into `count` equal shares, and gives `weight` of them, from `first` on.
pub spec fn Frame.step(self, first: Int, weight: Int, count: Int) -> Frame {
  full_from = @full_from * count + first * @full_size
  full_size = weight * @full_size
  Frame {
    from: max(@from * count, full_from),
    to: min(@to * count, full_from + full_size),
    full_from,
    full_size,
    parts: @parts * count,
  }
}

pub spec fn Frame.is_cut_away(self) -> Bool { @from >= @to }

// Lays something out `count` times as long, so that the frame has just its part at `position`.
pub spec fn Frame.stretched(self, position: Int, count: Int) -> Frame {
  Frame { ..self, full_from: @full_from - position * @full_size, full_size: @full_size * count }
}

// A sound, or a rest if it has no name.
pub spec data Event { name: Text?, source: Source, frame: Frame }

// A sound is struck where it begins, so a piece that's lost its beginning isn't a hit. It's held.
pub spec fn Event.is_hit(self) -> Bool { @name is not none and @frame.from == @frame.full_from }

// What a node plays on one of its turns, when it's given this frame to fill.
pub spec fn events(node: Node, turn: Int, frame: Frame) -> [Event] {
  require turn >= 0

  match node.shape {
    :sound(name) => [Event { name, source: node.source, frame }]
    :rest => [Event { name: none, source: node.source, frame }]
    :layers(layers) => layers.flat_map(layer => events(layer, turn, frame))
    :alternation(choices) =>
      events(choices.nodes[chosen(choices, turn)], chosen_turn(choices, turn), frame)
    :slow(slowed, parts) => events(slowed, turn / parts, frame.stretched(turn % parts, parts))
    else => first_steps(node, turn, frame, steps_in(node, turn))
  }
}

// How many turns an alternation takes to go through its choices. Each has a turn for each share.
pub spec fn lap(choices: Steps) -> Int { choices.edges[choices.nodes.size] }

// Which choice an alternation plays on this turn.
pub spec fn chosen(choices: Steps, turn: Int) -> Int {
  require turn >= 0
  claim 0 <= result < choices.nodes.size
  claim choices.edges[result] <= turn % lap(choices) < choices.edges[result + 1]

  choices.edges.find_last_where(edge => edge <= turn % lap(choices)) else 0
}

// Which of its own turns that choice is on. Each of its copies counts only its own.
pub spec fn chosen_turn(choices: Steps, turn: Int) -> Int {
  require turn >= 0
  claim result >= 0

  position = chosen(choices, turn)
  weight = choices.portions[position].weight
  turn / lap(choices) * weight + (turn % lap(choices) - choices.edges[position]) % weight
}

// Which of its numbers a star takes on this turn. Each has a turn for each of its copies.
pub spec fn picked(star: Star, turn: Int) -> Int {
  require turn >= 0
  claim 0 <= result < star.entries.size
  claim star.edges[result] <= turn % star.turns_in_a_lap() < star.edges[result + 1]

  star.edges.find_last_where(edge => edge <= turn % star.turns_in_a_lap()) else 0
}

pub spec fn times_on(star: Star, turn: Int) -> Int {
  require turn >= 0
  claim 1 <= result <= star.largest

  star.entries[picked(star, turn)].times
}

// What's under a star has had a turn for each repeat that the star has played.
pub spec fn repeats_before(star: Star, turn: Int) -> Int {
  require turn >= 0
  claim result >= 0

  if turn == 0 { 0 } else { repeats_before(star, turn - 1) + times_on(star, turn - 1) }
}

// How many steps a node divides its frame into on this turn, not counting copies.
pub spec fn steps_in(node: Node, turn: Int) -> Int {
  require turn >= 0

  match node.shape {
    :sequence(steps) => steps.nodes.size
    :repeat(_, star) => times_on(star, turn)
    :spread(_, slots) => slots.size
    :sound(_) | :rest | :layers(_) | :alternation(_) | :slow(_, _) => 1
  }
}

// How many shares its first `done` steps have.
pub spec fn shares_of_first(node: Node, turn: Int, done: Int) -> Int {
  require turn >= 0, 0 <= done <= steps_in(node, turn)

  if node.shape is :sequence(steps) { steps.edges[done] } else { done }
}

// How many equal shares it divides its frame into.
pub spec fn division(node: Node, turn: Int) -> Int {
  require turn >= 0

  shares_of_first(node, turn, steps_in(node, turn))
}

pub spec fn copies_of(node: Node, turn: Int, position: Int) -> Int {
  require turn >= 0, 0 <= position < steps_in(node, turn)

  if node.shape is :sequence(steps) { steps.portions[position].copies } else { 1 }
}

pub spec fn weight_of(node: Node, turn: Int, position: Int) -> Int {
  require turn >= 0, 0 <= position < steps_in(node, turn)

  if node.shape is :sequence(steps) { steps.portions[position].weight } else { 1 }
}

// The frame that one copy of a step gets.
pub spec fn step_frame(
  node: Node,
  turn: Int,
  frame: Frame,
  position: Int,
  copy_number: Int,
) -> Frame {
  require turn >= 0, 0 <= position < steps_in(node, turn)

  weight = weight_of(node, turn, position)
  frame.step(
    shares_of_first(node, turn, position) + copy_number * weight,
    weight,
    division(node, turn),
  )
}

// What the first `done` steps play, for a node that divides its frame.
pub spec fn first_steps(node: Node, turn: Int, frame: Frame, done: Int) -> [Event] {
  require turn >= 0, 0 <= done <= steps_in(node, turn)

  if done == 0 { return [] }
  last = done - 1
  first_steps(node, turn, frame, last)
    + first_copies(node, turn, frame, last, copies_of(node, turn, last))
}

// What the first `done` copies of one step play. They're all on the same turn.
pub spec fn first_copies(node: Node, turn: Int, frame: Frame, position: Int, done: Int) -> [Event] {
  require turn >= 0, 0 <= position < steps_in(node, turn), done >= 0

  if done == 0 { return [] }
  last = done - 1
  first_copies(node, turn, frame, position, last)
    + one_step(node, turn, position, step_frame(node, turn, frame, position, last))
}

// What the step at `position` plays, in the span that's its own.
pub spec fn one_step(node: Node, turn: Int, position: Int, frame: Frame) -> [Event] {
  require turn >= 0, 0 <= position < steps_in(node, turn)

  if frame.is_cut_away() { return [] }
  match node.shape {
    :sequence(steps) => events(steps.nodes[position], turn, frame)
    :repeat(repeated, star) => events(repeated, repeats_before(star, turn) + position, frame)
    :spread(hit, slots) if slots[position] => events(hit, turn, frame)
    else => [Event { name: none, source: node.source, frame }]
  }
}
