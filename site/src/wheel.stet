// Why a pattern takes as long as it does to repeat. Each alternation or slowed step is a wheel,
// which turns more slowly inside another wheel and faster under a star.
import ./count { Count }
import ./node { Node, Source }
import ./period { sped_up }

// `cycles` is how long the wheel takes to be back where it began, at the start of a cycle.
pub data Wheel { source: Source, cycles: Count }

pub fn wheels(node: Node) -> List<Wheel> {
  match node.shape {
    :alternation(choices) => {
      var inner = List<Wheel>()
      for position, choice in choices.nodes {
        inner.append(geared_up(wheels(choice), choices.portions[position].weight))
      }

      geared_down(node, choices.share_count(), inner)
    }
    :slow(slowed, parts) => geared_down(node, parts, wheels(slowed))
    :repeat(repeated, times) => geared_up(wheels(repeated), times)
    else => node.children().flat_map(wheels)
  }
}

// The wheels of something that takes this many turns at a time.
fn geared_up(inner: [Wheel], turns: Int) -> List<Wheel> {
  if turns == 1 { return inner }
  inner.map(wheel => Wheel { ..wheel, cycles: sped_up(wheel.cycles, turns) })
}

// A node that takes this many turns to go round once, and then the wheels inside it.
fn geared_down(node: Node, turns: Int, inner: [Wheel]) -> List<Wheel> {
  if turns == 1 { return inner }
  [Wheel { source: node.source, cycles: Count(turns) }]
    + inner.map(wheel => Wheel { ..wheel, cycles: wheel.cycles.times(turns) })
}
