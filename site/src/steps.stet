// The steps of a sequence or the choices of an alternation, and the shares that each takes.
import ./node { Node, Nodes, Source }

// A text that's within the limit on length can't get near to either of these.
pub type Amount = Int where 1 <= it <= 60_000
pub type Shares = Int where 0 <= it <= 4_000_000_000

// A step stands for some copies, each of this weight. They're counted and never written out, since
// copies of copies can run to billions. `source` is the step's text, with its signs for those two.
pub data Portion { weight: Amount, copies: Amount, source: Source }

fn Portion.share_count(self) -> Shares { Int(@weight) * @copies }

// A step's copies have the shares from its edge up to the next one.
pub type Steps {
  pub readonly nodes: Nodes,
  pub readonly portions: List<Portion>,
  pub readonly edges: List<Shares>,
} where portions.size == nodes.size and edges.size == nodes.size + 1
  claim @edges[0] == 0
  claim every i, portion in @portions {
    @edges[i + 1] == @edges[i] + portion.weight * portion.copies
  }
  claim every later, edge in @edges {
    every earlier in 0..later { @edges[earlier] < edge }
  }

// One copy of the step at `position`, which has `weight` shares in a row.
pub data Cell { position: Int, copy_number: Int, first_share: Int, weight: Int }

pub fn Steps.new(take node: Node, portion: Portion) -> Steps {
  Steps { nodes: [node], portions: [portion], edges: [0, portion.share_count()] }
}

// Returns false if there would be too many shares to count.
pub fn Steps.push(edit self, take node: Node, portion: Portion) -> Bool {
  edge = Shares.of(@share_count() + portion.share_count()) else return false
  @nodes.push(node)
  @portions.push(portion)
  @edges.push(edge)
  true
}

pub fn Steps.share_count(self) -> Shares {
  claim result > 0

  @edges[@nodes.size]
}

pub fn Steps.cell(self, position: Int, copy_number: Int) -> Cell {
  require 0 <= position < @nodes.size, 0 <= copy_number < @portions[position].copies

  weight = @portions[position].weight
  Cell { position, copy_number, first_share: @edges[position] + copy_number * weight, weight }
}

// The copy that has this share.
pub fn Steps.cell_at(self, share: Int) -> Cell {
  require 0 <= share < @share_count()

  position = @edges.partition_point(edge => edge <= share) - 1
  @cell(position, (share - @edges[position]) / @portions[position].weight)
}
