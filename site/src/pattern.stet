// A pattern that has been read, and found small enough to unfold.
import ./extent { busiest, busiest_steps, finest, fits, slowest }
import ./fraction { Parts, most_parts, most_slowing }
import ./meaning { whole_frame }
import ./mistake { Mistake }
import ./node { Node, Source, is_well_placed }
import ./parse { parse }
import ./spread { hit_count }
import ./steps { Steps }

pub const longest_text = 4_000
pub const most_pieces_in_a_cycle = 2_000

// No cycle has more than `most_pieces` sounds and rests, though it may be that none has so many.
pub type Pattern { pub readonly text: Text, pub readonly root: Node, pub readonly most_pieces: Int }
  // This is what `unfold` needs in order never to panic.
  claim fits(@root, whole_frame())
  claim @most_pieces == busiest(@root) and @most_pieces <= most_pieces_in_a_cycle
  // A hit is traced back to its layer by where it's written, which relies on this.
  claim is_well_placed(@root) and @root.source.to <= @text.size

pub fn Pattern.new(text: Str) -> Pattern fails Mistake {
  claim if succeeds { result.text == text }
  claim never panics except ["deep recursion"]

  whole = Source { from: 0, to: text.size }
  if text.size > longest_text { fail Mistake { problem: :too_long, source: whole } }

  root = parse(text)
  extent = measure(root) catch TooDeep(_) { fail Mistake { problem: :too_deep, source: whole } }
  Pattern { text, root, most_pieces: extent.pieces }
}

// The limits hold for each part of a pattern, even one that an empty spread never plays.
spec fn is_within_limits(node: Node) -> Bool {
  busiest(node) <= most_pieces_in_a_cycle and fits(node, whole_frame()) and match node.shape {
    :sound(_) | :rest => true
    :layers(layers) => layers.count(inner => not is_within_limits(inner)) == 0
    :sequence(steps) | :alternation(steps) =>
      steps.nodes.count(inner => not is_within_limits(inner)) == 0
    :repeat(inner, _) | :slow(inner, _) | :spread(inner, _) => is_within_limits(inner)
  }
}

// The most pieces that a node can play in one turn, the most parts that it can divide into, and the
// most that it can slow anything down.
data Extent { pieces: Pieces, parts: Parts, slowing: Slowing }
type Slowing = Int where 1 <= it <= most_slowing
type Pieces = Int where 1 <= it <= most_pieces_in_a_cycle

// Fails at the innermost node that's too much, so a number here never gets near to overflowing.
fn measure(node: Node) -> Extent fails Mistake | TooDeep {
  max_depth 100
  claim if succeeds {
    result.pieces == busiest(node)
      and result.parts == finest(node)
      and result.slowing == slowest(node)
  }

  claim if succeeds { is_within_limits(node) }

  // Nothing is called too busy, too fine or too slow unless it is.
  claim if fails Mistake { .. } { not is_within_limits(node) }

  inner = node.children().map(measure)
  prove inner.map(extent => extent.pieces) == node.children().map(child => busiest(child))
  prove inner.map(extent => extent.parts) == node.children().map(child => finest(child))
  prove inner.map(extent => extent.slowing) == node.children().map(child => slowest(child))
  total = inner.sum(extent => Int(extent.pieces))
  pieces = match node.shape {
    :sound(_) | :rest => 1
    :layers(_) | :slow(_, _) => total
    :sequence(steps) => with_copies(steps, inner)
    :alternation(_) => inner.map(extent => extent.pieces).max() else 0
    :repeat(_, star) => total * star.largest
    :spread(_, slots) => total * hit_count(slots) + slots.size - hit_count(slots)
  }

  if pieces > most_pieces_in_a_cycle {
    fail Mistake { problem: :too_busy(most_pieces_in_a_cycle), source: node.source }
  }

  parts = node.finest_division() * (inner.map(extent => extent.parts).max() else 1)
  if parts > most_parts {
    fail Mistake {
      problem: if is_evenly_divided(node) { :too_fine } else { :too_many_shares },
      source: node.source,
    }
  }

  slowing = node.slowing() * (inner.map(extent => extent.slowing).max() else 1)
  if slowing > most_slowing { fail Mistake { problem: :too_slow, source: node.source } }
  Extent { pieces, parts, slowing }
}

// Adds up the pieces of a sequence's steps, which have these extents.
fn with_copies(steps: Steps, inner: [Extent]) -> Int {
  proved require inner.map(extent => extent.pieces) == steps.nodes.map(step => busiest(step))
  claim result == busiest_steps(steps, steps.nodes.size)

  var pieces = 0
  for position, portion in steps.portions {
    // The steps so far have been counted, and each has no more copies than shares.
    invariant pieces == busiest_steps(steps, position)
    invariant pieces <= steps.edges[position] * most_pieces_in_a_cycle

    pieces += Int(portion.copies) * inner[position].pieces
  }

  pieces
}

// Whether the node's shortest step is sure to be just one of its finest shares. A weight or a
// slowing can make it longer, and a star may never play it at its largest number.
fn is_evenly_divided(node: Node) -> Bool {
  is_weighted = node.shape is :sequence(steps) and steps.portions.any(portion => portion.weight > 1)
  is_varied =
    node.shape is :repeat(_, star) and star.entries.any(entry => entry.times < star.largest)
  not (is_weighted or is_varied) and node.slowing() == 1 and node.children().all(is_evenly_divided)
}
