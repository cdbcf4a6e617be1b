// Works out what a pattern plays in a cycle.
import ./count { Count }
import ./divider { Divider }
import ./extent { fits, fits_in_a_step }
import ./meaning {
  Event, chosen, chosen_turn, events, first_copies, first_steps, one_step, steps_in, whole_frame,
}
import ./node { Node, Source }
import ./span { Span, whole_cycle }
import ./steps { Cell, Steps }

// A sound, or a rest if it has no name. Its source is the word that it came from, or for an empty
// slot, the whole spread.
pub data Piece { name: Text?, source: Source, span: Span }

// Whether this is where a sound is struck.
pub fn Piece.is_hit(self) -> Bool {
  claim result == @event().is_hit()

  @name is not none and not @span.is_cut_at_start()
}

// Whether this goes on with a sound that was struck in an earlier part.
pub fn Piece.is_held(self) -> Bool { @name is not none and not @is_hit() }

pub fn Piece.label(self) -> Text { "{@name else "Rest"}{if @is_held() { " held" } else { "" }}" }

pub spec fn Piece.event(self) -> Event {
  Event { name: @name, source: @source, frame: @span.frame() }
}

pub spec fn events_of(pieces: [Piece]) -> [Event] { pieces.map(piece => piece.event()) }

// Cycles are counted from 0. Any of them can be unfolded without those before it.
pub fn unfold(root: Node, cycle: Count) -> List<Piece> {
  proved require fits(root, whole_frame())
  claim events_of(result) == events(root, cycle.value(), whole_frame())

  // The stack is left out. A Pattern's limit on nesting sees to that, and is only tested.
  claim never panics except ["deep recursion"]
  claim terminates

  var divider = Divider()
  play(root, cycle, whole_cycle, edit divider)
}

fn play(node: Node, turn: Count, span: Span, edit divider: Divider) -> List<Piece> {
  proved require fits(node, span.frame())
  claim events_of(result) == events(node, turn.value(), span.frame())

  match node.shape {
    :sound(name) => [Piece { name, source: node.source, span }]
    :rest => [Piece { name: none, source: node.source, span }]
    :layers(layers) => play_together(layers, turn, span, edit divider)
    :alternation(choices) => {
      (laps, share) = divider.divide(turn, choices.share_count(), node.source)
      (cell, own_turn) = choose(choices, laps, share)
      play(choices.nodes[cell.position], own_turn, span, edit divider)
    }
    :slow(slowed, parts) => {
      (own_turn, part) = divider.divide(turn, parts, node.source)
      play(slowed, own_turn, span.stretched(part, parts), edit divider)
    }
    :repeat(_, _) => play_repeats(node, turn, span, edit divider)
    else => play_in_order(node, turn, span, edit divider)
  }
}

// The choice that an alternation plays at this share of a lap, and which of its own turns that is.
pub fn choose(choices: Steps, laps: Count, share: Int) -> (Cell, Count) {
  require 0 <= share < choices.share_count()

  spec turn = laps.value() * choices.share_count() + share
  claim result.0 == choices.cell_at(share) and result.0.position == chosen(choices, turn)
  claim result.1.value() == chosen_turn(choices, turn)

  cell = choices.cell_at(share)
  (cell, laps.times(cell.weight).plus(share - cell.first_share))
}

fn play_together(layers: [Node], turn: Count, span: Span, edit divider: Divider) -> List<Piece> {
  proved require every layer in layers { fits(layer, span.frame()) }
  claim events_of(result) == layers.flat_map(layer => events(layer, turn.value(), span.frame()))

  var pieces = List<Piece>()
  for layer in layers { pieces.append(play(layer, turn, span, edit divider)) }
  pieces
}

fn play_repeats(node: Node, turn: Count, span: Span, edit divider: Divider) -> List<Piece> {
  proved require fits(node, span.frame()), node.shape is :repeat(_, _)
  claim events_of(result) == events(node, turn.value(), span.frame())

  :repeat(repeated, star) = node.shape else panic("only a star has repeats")
  (laps, place) = divider.divide(turn, star.turns_in_a_lap(), node.source)
  (times, earlier) = star.repeats(laps, place)
  var pieces = List<Piece>()
  for position in 0..times {
    invariant events_of(pieces) == first_steps(node, turn.value(), span.frame(), position)

    proof fits_in_a_step(node, turn.value(), span.frame(), position, 1)
    own = span.step(position, 1, times) else continue
    pieces.append(play(repeated, earlier.plus(position), own, edit divider))
  }

  pieces
}

fn play_in_order(node: Node, turn: Count, span: Span, edit divider: Divider) -> List<Piece> {
  proved require fits(node, span.frame()), node.shape is :sequence(_) | :spread(_, _)
  claim events_of(result)
    == first_steps(node, turn.value(), span.frame(), steps_in(node, turn.value()))

  written = match node.shape {
    :sequence(steps) => steps.nodes.size
    :spread(_, slots) => slots.size
    else => panic("nothing else is played in order")
  }

  var pieces = List<Piece>()
  for position in 0..written {
    // The steps so far have played what they mean.
    invariant events_of(pieces) == first_steps(node, turn.value(), span.frame(), position)

    pieces.append(play_copies(node, turn, span, position, edit divider))
  }

  pieces
}

fn play_copies(
  node: Node,
  turn: Count,
  span: Span,
  position: Int,
  edit divider: Divider,
) -> List<Piece> {
  proved require fits(node, span.frame()), node.shape is :sequence(_) | :spread(_, _)
  proved require 0 <= position < steps_in(node, turn.value())
  claim events_of(result)
    == first_copies(node, turn.value(), span.frame(), position, node.copies(position))

  var pieces = List<Piece>()
  for copy_number in 0..node.copies(position) {
    invariant events_of(pieces)
      == first_copies(node, turn.value(), span.frame(), position, copy_number)

    cell = node.cell(position, copy_number)
    proof fits_in_a_step(node, turn.value(), span.frame(), cell.first_share, cell.weight)
    own = span.step(cell.first_share, cell.weight, node.division(turn)) else continue
    pieces.append(play_step(node, turn, position, own, edit divider))
  }

  pieces
}

fn play_step(
  node: Node,
  turn: Count,
  position: Int,
  span: Span,
  edit divider: Divider,
) -> List<Piece> {
  proved require node.shape is :sequence(_) | :spread(_, _)
  proved require 0 <= position < steps_in(node, turn.value())
  proved require every child in node.children() { fits(child, span.frame()) }
  claim events_of(result) == one_step(node, turn.value(), position, span.frame())

  match node.shape {
    :sequence(steps) => play(steps.nodes[position], turn, span, edit divider)
    :spread(hit, slots) if slots[position] => play(hit, turn, span, edit divider)
    else => [Piece { name: none, source: node.source, span }]
  }
}
