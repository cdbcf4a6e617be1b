// The steps of a sequence or the choices of an alternation, and the shares that each takes.
import ./node { Node, Nodes, Source }

// A text that's within the limit on length can't get near to either of these.
pub type Amount = Int where 1 <= it <= 1_000_000
pub type Shares = Int where 0 <= it <= 4_000_000_000

// `source` is the step's text, with the signs after it that give it this portion.
pub data Portion { weight: Amount, source: Source }

// A step has the shares from its own edge up to the next one.
pub type Steps {
  pub readonly nodes: Nodes,
  pub readonly portions: List<Portion>,
  pub readonly edges: List<Shares>,
} where portions.size == nodes.size and edges.size == nodes.size + 1
  claim @edges[0] == 0
  claim every i, portion in @portions { @edges[i + 1] == @edges[i] + portion.weight }
  claim every later, edge in @edges {
    every earlier in 0..later { @edges[earlier] < edge }
  }

// The step at `position`, which has `weight` shares in a row.
pub data Cell { position: Int, first_share: Int, weight: Int }

pub fn Steps.new(take node: Node, portion: Portion) -> Steps {
  Steps { nodes: [node], portions: [portion], edges: [0, portion.weight] }
}

// Returns false if there would be too many shares to count.
pub fn Steps.push(edit self, take node: Node, portion: Portion) -> Bool {
  edge = Shares.of(@share_count() + portion.weight) else return false
  @nodes.push(node)
  @portions.push(portion)
  @edges.push(edge)
  true
}

pub fn Steps.share_count(self) -> Shares {
  claim result > 0

  @edges[@nodes.size]
}

pub fn Steps.cell(self, position: Int) -> Cell {
  Cell { position, first_share: @edges[position], weight: @portions[position].weight }
}

// The step that has this share.
pub fn Steps.cell_at(self, share: Int) -> Cell {
  require 0 <= share < @share_count()

  @cell(@edges.partition_point(edge => edge <= share) - 1)
}
