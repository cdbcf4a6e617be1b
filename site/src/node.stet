// The parts of a pattern, as a tree.
import ./count { Count }
import ./meaning { division }
import ./star { Star }
import ./steps { Amount, Cell, Shares, Steps }

// The bytes of the pattern's text that something was read from.
pub data Source { from: Size, to: Size } where from <= to

pub fn Source.text_in(self, text: Str) -> Str { text[@from..@to] }

pub fn Source.encloses(self, inner: Source) -> Bool { @from <= inner.from and inner.to <= @to }

pub data Node { shape: Shape, source: Source }

pub const largest_number = 2_000

pub type Nodes = List<Node> where it.size > 0
pub type Times = Int where 0 < it <= largest_number

// One for each slot of a spread, which is true if that slot has a hit.
pub type Slots = List<Bool> where 0 < it.size <= largest_number

pub type Shape =
  | sound(name: Text)                   // bd
  | rest                                // ~
  | sequence(steps: Steps)              // [a@3 b!2]
  | layers(layers: Nodes)               // [a, b]
  | alternation(choices: Steps)         // <a b>
  | repeat(repeated: Node, star: Star)  // a*4, or a*<2 4>
  | slow(slowed: Node, parts: Amount)   // a/2, or the a@2 in <a@2 b>
  | spread(hit: Node, slots: Slots)     // a(3,8)

pub fn Node.children(self) -> List<Node> {
  match @shape {
    :sound(_) | :rest => []
    :layers(layers) => layers
    :sequence(steps) | :alternation(steps) => steps.nodes
    :repeat(node, _) | :slow(node, _) | :spread(node, _) => [node]
  }
}

// How many equal shares the node divides its time into on this turn. Layers, alternations and
// slowed steps pass all of theirs on, so it's 1 for them.
pub fn Node.division(self, turn: Count) -> Shares {
  claim result == division(self, turn.value())

  if @shape is :repeat(_, star) { star.pick(turn).times } else { @finest_division() }
}

// The largest that its division is on any turn.
pub fn Node.finest_division(self) -> Shares {
  match @shape {
    :sequence(steps) => steps.share_count()
    :repeat(_, star) => star.largest
    :spread(_, slots) => slots.size
    else => 1
  }
}

// Only a step or a choice can have more than one copy, or more than one share.
pub inline fn Node.copies(self, position: Int) -> Amount {
  match @shape {
    :sequence(steps) | :alternation(steps) => steps.portions[position].copies
    else => 1
  }
}

pub inline fn Node.cell(self, position: Int, copy_number: Int = 0) -> Cell {
  match @shape {
    :sequence(steps) | :alternation(steps) => steps.cell(position, copy_number)
    else => Cell { position, copy_number, first_share: position, weight: 1 }
  }
}

pub inline fn Node.cell_at(self, share: Int) -> Cell {
  match @shape {
    :sequence(steps) | :alternation(steps) => steps.cell_at(share)
    else => @cell(share)
  }
}

// How many times longer the node makes what's inside it.
pub fn Node.slowing(self) -> Amount {
  if @shape is :slow(_, parts) { parts } else { 1 }
}

// Each sound's name, in the order that they're written, with any repeats.
pub fn Node.names(self) -> List<Text> {
  if @shape is :sound(name) { [name] } else { @children().flat_map(child => child.names()) }
}

// Says that each node's text has its children's within it, in order, all the way down the tree.
pub spec fn is_well_placed(node: Node) -> Bool {
  lies_within(node.shape, node.source.from, node.source.to)
}

pub spec fn lies_within(shape: Shape, from: Int, to: Int) -> Bool {
  match shape {
    :sound(_) | :rest => true
    :sequence(steps) | :alternation(steps) => are_in_order(steps.nodes, from, to, 0)
      and steps.nodes.count(node => not is_well_placed(node)) == 0
    :layers(layers) =>
      are_in_order(layers, from, to, 1) and layers.count(layer => not is_well_placed(layer)) == 0
    :repeat(node, _) | :slow(node, _) | :spread(node, _) =>
      are_in_order([node], from, to, 0) and is_well_placed(node)
  }
}

// The nodes are written between `from` and `to`, with at least `gap` bytes between any two.
pub spec fn are_in_order(nodes: [Node], from: Int, to: Int, gap: Int) -> Bool {
  every later, node in nodes {
    from <= node.source.from
      and node.source.to <= to
      and every earlier in 0..later { nodes[earlier].source.to + gap <= node.source.from }
  }
}
