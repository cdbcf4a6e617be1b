// The nested divisions that placed a piece, from the whole cycle inward.
import ./count { Count }
import ./extent { fits }
import ./fraction { Fraction }
import ./laws { Instant, count_choices, is_within, step_fills, times_chosen }
import ./meaning { Event, Frame, division, events, first_steps, one_step, whole_frame }
import ./node { Node, is_well_placed }
import ./span { Span, whole_cycle }
import ./spread { hit_count }
import ./unfold { Piece }

part proofs/trail

// On this turn, the node passed `span` to its step, layer, choice or part at `position`.
pub data Level { node: Node, turn: Count, position: Int, span: Span }

pub spec fn is_among(event: Event, played: [Event]) -> Bool { played.count_of(event) > 0 }

// Says that the levels go all the way down from a node to one of its sounds or rests. Each has the
// node and the turn that the level above passed its span to, and none is left out.
pub spec fn leads_to(event: Event, levels: [Level], node: Node, turn: Int, frame: Frame) -> Bool {
  require turn >= 0
  decreases levels.size

  // No bracket is named unless it really plays the event, on the turn that it's said to be on.
  if not is_among(event, events(node, turn, frame)) { return false }
  if levels.size == 0 {
    return node.shape is :sound(_) | :rest and events(node, turn, frame) == [event]
  }

  (level, below) = (levels[0], levels[1..])
  position = level.position
  own = if node.shape is :layers(_) | :alternation(_) {
    frame
  } else if node.shape is :slow(_, parts) {
    frame.stretched(position, parts)
  } else {
    frame.step(position, division(node))
  }

  identical(level.node, node)
    and level.turn.value() == turn
    and position >= 0
    and level.span.frame() == own
    and match node.shape {
      :sound(_) | :rest => false
      :sequence(nodes) | :layers(nodes) =>
        position < nodes.size and leads_to(event, below, nodes[position], turn, own)
      :alternation(choices) => {
        own_turn = times_chosen(position, choices.size, turn)
        position == turn % choices.size and leads_to(event, below, choices[position], own_turn, own)
      }
      :repeat(repeated, times) =>
        position < times and leads_to(event, below, repeated, turn * times + position, own)
      :slow(slowed, parts) =>
        position == turn % parts and leads_to(event, below, slowed, turn / parts, own)
      :spread(hit, slots) => position < slots.size
        and if slots[position] {
          leads_to(event, below, hit, turn, own)
        } else {
          below.size == 0 and event == Event { name: none, source: node.source, frame: own }
        }
    }
}

pub fn trail(root: Node, cycle: Count, piece: Piece) -> List<Level> {
  proved require fits(root, whole_frame()), is_well_placed(root)
  proved require is_among(piece.event(), events(root, cycle.value(), whole_frame()))
  claim leads_to(piece.event(), result, root, cycle.value(), whole_frame())
  claim never panics except ["deep recursion"]

  descend(root, cycle, whole_cycle, piece)
}

fn descend(node: Node, turn: Count, outer: Span, piece: Piece) -> List<Level> {
  proved require fits(node, outer.frame()), is_well_placed(node)
  proved require is_among(piece.event(), events(node, turn.value(), outer.frame()))
  claim leads_to(piece.event(), result, node, turn.value(), outer.frame())

  proof if node.shape is :alternation(choices) {
    count_choices(turn.value() % choices.size, choices.size, turn.value())
  }

  position = position_of(piece, node, turn, outer) else return []
  span = match node.shape {
    :layers(_) | :alternation(_) => outer
    :slow(_, parts) => outer.stretched(position, parts)
    else => outer.step(position, node.step_count()) else panic("the piece is in this step")
  }

  below = match node.shape {
    :sequence(nodes) | :layers(nodes) => descend(nodes[position], turn, span, piece)
    :alternation(choices) =>
      descend(choices[position], turn.divided_by(choices.size).0, span, piece)
    :repeat(repeated, times) => descend(repeated, turn.times(times).plus(position), span, piece)
    :slow(slowed, parts) => descend(slowed, turn.divided_by(parts).0, span, piece)
    :spread(hit, slots) if slots[position] => descend(hit, turn, span, piece)
    else => List<Level>()
  }

  [Level { node, turn: copy turn, position, span }] + below
}

// Which of the node's steps, layers, choices or parts leads to the piece.
fn position_of(piece: Piece, node: Node, turn: Count, outer: Span) -> Int? {
  proved require fits(node, outer.frame()), is_well_placed(node)
  proved require is_among(piece.event(), events(node, turn.value(), outer.frame()))
  claim (result is none) == (node.shape is :sound(_) | :rest)
  claim if result is some(position) {
    comes_from(piece.event(), position, node, turn.value(), outer.frame())
  }

  match node.shape {
    :sound(_) | :rest => none
    :layers(layers) => {
      proof is_written_in_a_layer(layers, turn.value(), outer.frame(), piece.event())
      Int(try layers.find_where(layer => layer.source.encloses(piece.source)))
    }
    :alternation(choices) => turn.divided_by(choices.size).1
    :slow(_, parts) => turn.divided_by(parts).1
    else => {
      count = node.step_count()
      proof starts_in_its_step(node, turn.value(), outer.frame(), count, piece.event())
      outer.step_at(piece.span.start(), count)
    }
  }
}

// How many steps, layers, choices or parts there were.
pub fn Level.option_count(self) -> Int {
  max(@node.step_count() * @node.slowing(), @node.children().size)
}

pub fn Level.title(self) -> Text {
  place = "{@position + 1} of {@option_count()}"
  match @node.shape {
    :layers(_) => "Layer {place}"
    :alternation(_) => "Choice {place}"
    :repeat(_, _) => "Repeat {place}"
    :slow(_, _) => "Part {place}"
    :spread(_, slots) if slots[@position] =>
      "Slot {place}, hit {hit_count(slots[..@position]) + 1} of {hit_count(slots)}"
    :spread(_, _) => "Slot {place}, left empty"
    else => "Step {place}"
  }
}

pub fn Level.effect(self) -> Text {
  match @node.shape {
    :layers(_) => "all play at once"
    :alternation(_) => "on this bracket’s turn {@turn.ordinal()}"
    :slow(_, _) => "stretched over {@span.start()} to {@span.end()}"
    else => "{@span.start()} to {@span.end()}{if @span.is_cut() { ", once cut" } else { "" }}"
  }
}

// How much later each level's step starts than the one above it.
fn delays(levels: [Level]) -> List<Fraction> {
  var outer = whole_cycle, found = List<Fraction>()
  for level in levels {
    span = level.span
    found.push(Fraction(span.from - outer.from * (span.parts / outer.parts), span.parts))
    outer = span
  }

  found
}

// The start as a sum of each level's delay, such as "1/2 + 1/8 = 5/8", if it has several terms.
pub fn start_as_sum(levels: [Level]) -> Text? {
  terms = delays(levels).filter(delay => delay.numerator > 0)
  if terms.size < 2 { return none }
  "{terms.map(delay => "{delay}").join(" + ")} = {(try levels.last()).span.start()}"
}

// The full length as a row of divisions and slowings, such as "1 × 2 ÷ 3 = 2/3", if there are
// several.
pub fn length_as_divisions(levels: [Level]) -> Text? {
  var terms = List<Text>()
  for level in levels {
    if level.node.step_count() > 1 { terms.push("÷ {level.node.step_count()}") }
    if level.node.slowing() > 1 { terms.push("× {level.node.slowing()}") }
  }

  if terms.size < 2 { return none }
  "1 {terms.join(" ")} = {(try levels.last()).span.full_length()}"
}
