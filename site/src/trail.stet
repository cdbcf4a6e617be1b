// The nested divisions that placed a piece, from the whole cycle inward.
import ./count { Count }
import ./extent { fits, fits_in_a_step }
import ./laws {
  Instant, counts_its_own_turns, fills_its_span, is_its_turn, is_within, is_within_step, progress,
  step_fills, times_copy_was_chosen,
}
import ./meaning {
  Event, Frame, chosen, chosen_turn, copies_of, division, events, first_copies, first_steps, lap,
  one_step, repeats_before, shares_of_first, step_frame, steps_in, weight_of, whole_frame,
}
import ./node { Node, is_well_placed }
import ./span { Span, whole_cycle }
import ./steps { Cell }
import ./unfold { Piece, choose }

part proofs/trail

// On this turn, the node passed `span` to its step, layer, choice or part in `cell`.
pub data Level { node: Node, turn: Count, cell: Cell, span: Span }

pub spec fn is_among(event: Event, played: [Event]) -> Bool { played.count_of(event) > 0 }

// Says that the levels go all the way down from a node to one of its sounds or rests. Each has the
// node and the turn that the level above passed its span to, and none is left out.
pub spec fn leads_to(event: Event, levels: [Level], node: Node, turn: Int, frame: Frame) -> Bool {
  require turn >= 0
  decreases levels.size

  // No bracket is named unless it really plays the event, on the turn that it's said to be on.
  if not is_among(event, events(node, turn, frame)) { return false }
  if levels.size == 0 {
    return node.shape is :sound(_) | :rest and events(node, turn, frame) == [event]
  }

  (level, below) = (levels[0], levels[1..])
  position = level.cell.position
  if not is_cell_of(level.cell, node, turn) { return false }
  own = match node.shape {
    :layers(_) | :alternation(_) => frame
    :slow(_, parts) => frame.stretched(position, parts)
    else => step_frame(node, turn, frame, position, level.cell.copy_number)
  }

  identical(level.node, node)
    and level.turn.value() == turn
    and level.span.frame() == own
    and match node.shape {
      :sound(_) | :rest => false
      :layers(layers) => leads_to(event, below, layers[position], turn, own)
      :sequence(steps) => leads_to(event, below, steps.nodes[position], turn, own)
      :alternation(choices) => {
        own_turn = times_copy_was_chosen(choices, turn, position, level.cell.copy_number)
        is_its_turn(choices, turn, position, level.cell.copy_number)
          and leads_to(event, below, choices.nodes[position], own_turn, own)
      }
      :repeat(repeated, star) =>
        leads_to(event, below, repeated, repeats_before(star, turn) + position, own)
      :slow(slowed, parts) =>
        position == turn % parts and leads_to(event, below, slowed, turn / parts, own)
      :spread(hit, slots) => if slots[position] {
        leads_to(event, below, hit, turn, own)
      } else {
        below.size == 0 and event == Event { name: none, source: node.source, frame: own }
      }
    }
}

// Says that the node has this cell on this turn, with just these shares.
spec fn is_cell_of(cell: Cell, node: Node, turn: Int) -> Bool {
  require turn >= 0

  position = cell.position
  has_one_share = cell.copy_number == 0 and cell.first_share == position and cell.weight == 1
  position >= 0 and match node.shape {
    :sequence(steps) | :alternation(steps) => position < steps.nodes.size
      and cell.weight == steps.portions[position].weight
      and 0 <= cell.copy_number < steps.portions[position].copies
      and cell.first_share == steps.edges[position] + cell.copy_number * cell.weight
    :layers(layers) => position < layers.size and has_one_share
    :slow(_, parts) => position < parts and has_one_share
    else => position < steps_in(node, turn) and has_one_share
  }
}

pub fn trail(root: Node, cycle: Count, piece: Piece) -> List<Level> {
  proved require fits(root, whole_frame()), is_well_placed(root)
  proved require is_among(piece.event(), events(root, cycle.value(), whole_frame()))
  claim leads_to(piece.event(), result, root, cycle.value(), whole_frame())
  claim never panics except ["deep recursion"]

  descend(root, cycle, whole_cycle, piece)
}

fn descend(node: Node, turn: Count, outer: Span, piece: Piece) -> List<Level> {
  proved require fits(node, outer.frame()), is_well_placed(node)
  proved require is_among(piece.event(), events(node, turn.value(), outer.frame()))
  claim leads_to(piece.event(), result, node, turn.value(), outer.frame())

  cell = cell_of(piece, node, turn, outer) else return []
  position = cell.position
  proof if node.shape is :alternation(choices) {
    counts_its_own_turns(choices, turn.value(), position, cell.copy_number)
  }

  proof if node.shape is :sequence(_) | :repeat(_, _) | :spread(_, _) {
    prove cell.first_share >= 0 and cell.first_share + cell.weight <= division(node, turn.value())
    fits_in_a_step(node, turn.value(), outer.frame(), cell.first_share, cell.weight)
  }

  span = match node.shape {
    :layers(_) | :alternation(_) => outer
    :slow(_, parts) => outer.stretched(position, parts)
    else => outer.step(cell.first_share, cell.weight, node.division(turn))
      else panic("the piece is in this step")
  }

  below = match node.shape {
    :layers(layers) => descend(layers[position], turn, span, piece)
    :sequence(steps) => descend(steps.nodes[position], turn, span, piece)
    :alternation(choices) => {
      (laps, share) = turn.divided_by(choices.share_count())
      descend(choices.nodes[position], choose(choices, laps, share).1, span, piece)
    }
    :repeat(repeated, star) => {
      (laps, place) = turn.divided_by(star.turns_in_a_lap())
      descend(repeated, star.repeats(laps, place).1.plus(position), span, piece)
    }
    :slow(slowed, parts) => descend(slowed, turn.divided_by(parts).0, span, piece)
    :spread(hit, slots) if slots[position] => descend(hit, turn, span, piece)
    else => List<Level>()
  }

  [Level { node, turn: copy turn, cell, span }] + below
}

// Which of the node's steps, layers, choices or parts leads to the piece.
fn cell_of(piece: Piece, node: Node, turn: Count, outer: Span) -> Cell? {
  proved require fits(node, outer.frame()), is_well_placed(node)
  proved require is_among(piece.event(), events(node, turn.value(), outer.frame()))
  claim (result is none) == (node.shape is :sound(_) | :rest)
  claim if result is some(cell) {
    is_cell_of(cell, node, turn.value())
      and comes_from(piece.event(), cell, node, turn.value(), outer.frame())
  }

  match node.shape {
    :sound(_) | :rest => none
    :layers(layers) => {
      proof is_written_in_a_layer(layers, turn.value(), outer.frame(), piece.event())
      node.cell(try layers.find_where(layer => layer.source.encloses(piece.source)))
    }
    :alternation(choices) => choices.cell_at(turn.divided_by(choices.share_count()).1)
    :slow(_, parts) => node.cell(turn.divided_by(parts).1)
    else => {
      proof fills_its_span(node, turn.value(), outer.frame(), Instant {
        numerator: piece.span.from,
        denominator: piece.span.parts,
      })

      share = outer.share_at(piece.span, node.division(turn))
      proof starts_in_its_step(
        node,
        turn.value(),
        outer.frame(),
        steps_in(node, turn.value()),
        piece.event(),
        share,
      )
      prove 0 <= share < division(node, turn.value())
      node.cell_at(share)
    }
  }
}
