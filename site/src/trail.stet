// The nested divisions that placed a piece, from the whole cycle inward.
import ./count { Count }
import ./fraction { Fraction }
import ./node { Node }
import ./span { Span, whole_cycle }
import ./spread { hit_count }
import ./unfold { Piece }

// On this turn, the node passed `span` to its step, layer or choice at `position`.
pub data Level { node: Node, turn: Count, position: Int, span: Span }

// The piece has to be one that `unfold` gave for this cycle.
pub fn trail(root: Node, cycle: Count, piece: Piece) -> List<Level> {
  descend(root, cycle, whole_cycle, piece)
}

fn descend(node: Node, turn: Count, outer: Span, piece: Piece) -> List<Level> {
  position = position_of(piece, node, turn, outer) else return []
  span = if node.step_count() > 1 { outer.step(position, node.step_count()) } else { outer }
  below = match node.shape {
    :sequence(nodes) | :layers(nodes) => descend(nodes[position], turn, span, piece)
    :alternation(choices) =>
      descend(choices[position], turn.divided_by(choices.size).0, span, piece)
    :repeat(repeated, times) => descend(repeated, turn.times(times).plus(position), span, piece)
    :spread(hit, slots) if slots[position] => descend(hit, turn, span, piece)
    else => List<Level>()
  }

  [Level { node, turn: copy turn, position, span }] + below
}

// Which of the node's steps, layers or choices leads to the piece.
fn position_of(piece: Piece, node: Node, turn: Count, outer: Span) -> Int? {
  match node.shape {
    :sound(_) | :rest => none
    :layers(layers) => Int(try layers.find_where(layer => layer.source.encloses(piece.source)))
    :alternation(choices) => turn.divided_by(choices.size).1
    else => {
      count = node.step_count()
      piece.span.index * outer.parts * count / piece.span.parts % count
    }
  }
}

// How many steps, layers or choices there were.
pub fn Level.option_count(self) -> Int { max(@node.step_count(), @node.children().size) }

// How much later than its parent the chosen step starts.
pub fn Level.delay(self) -> Fraction {
  Fraction(if @node.step_count() > 1 { @position } else { 0 }, @span.parts)
}

pub fn Level.title(self) -> Text {
  place = "{@position + 1} of {@option_count()}"
  match @node.shape {
    :layers(_) => "Layer {place}"
    :alternation(_) => "Choice {place}"
    :repeat(_, _) => "Repeat {place}"
    :spread(_, slots) if slots[@position] =>
      "Slot {place}, hit {hit_count(slots[..@position]) + 1} of {hit_count(slots)}"
    :spread(_, _) => "Slot {place}, left empty"
    else => "Step {place}"
  }
}

pub fn Level.effect(self) -> Text {
  match @node.shape {
    :layers(_) => "all play at once"
    :alternation(_) => "on this bracket’s turn {@turn.ordinal()}"
    else => "{@span.start()} to {@span.end()}"
  }
}

// The start as a sum of each level's delay, such as "1/2 + 1/8 = 5/8", if it has several terms.
pub fn start_as_sum(levels: [Level]) -> Text? {
  delays = levels.map(level => level.delay()).filter(delay => delay.numerator > 0)
  if delays.size < 2 { return none }
  "{delays.map(delay => "{delay}").join(" + ")} = {(try levels.last()).span.start()}"
}

// The length as a row of divisions, such as "1 ÷ 4 ÷ 2 = 1/8", if there are several.
pub fn length_as_divisions(levels: [Level]) -> Text? {
  counts = levels.map(level => level.node.step_count()).filter(count => count > 1)
  if counts.size < 2 { return none }
  "1 ÷ {counts.map(count => "{count}").join(" ÷ ")} = {(try levels.last()).span.length()}"
}
