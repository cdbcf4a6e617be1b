// The parts of a pattern, as a tree.

// The bytes of the pattern's text that something was read from.
pub data Source { from: Size, to: Size } where from <= to

pub fn Source.text_in(self, text: Str) -> Str { text[@from..@to] }

pub fn Source.encloses(self, inner: Source) -> Bool { @from <= inner.from and inner.to <= @to }

pub data Node { shape: Shape, source: Source }

pub type Nodes = List<Node> where it.size > 0
pub type Times = Int where it > 0

// One for each slot of a spread, which is true if that slot has a hit.
pub type Slots = List<Bool> where it.size > 0

pub type Shape =
  | sound(name: Text)                     // bd
  | rest                                  // ~
  | sequence(steps: Nodes)                // [a b]
  | layers(layers: Nodes)                 // [a, b]
  | alternation(choices: Nodes)           // <a b>
  | repeat(repeated: Node, times: Times)  // a*4
  | spread(hit: Node, slots: Slots)       // a(3,8)

pub fn Node.children(self) -> List<Node> {
  match @shape {
    :sound(_) | :rest => []
    :sequence(nodes) | :layers(nodes) | :alternation(nodes) => nodes
    :repeat(node, _) | :spread(node, _) => [node]
  }
}

// How many equal steps the node divides its span into.
pub fn Node.step_count(self) -> Times {
  match @shape {
    :sequence(steps) => steps.size
    :repeat(_, times) => times
    :spread(_, slots) => slots.size
    else => 1
  }
}

// Each sound's name, in the order that they're written, with any repeats.
pub fn Node.names(self) -> List<Text> {
  if @shape is :sound(name) { [name] } else { @children().flat_map(child => child.names()) }
}
