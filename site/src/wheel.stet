// Why a pattern takes as long as it does to repeat. Each alternation is a wheel, which turns more
// slowly inside another alternation and faster under a star.
import ./count { Count }
import ./node { Node, Source }
import ./period { sped_up }

// `cycles` is how long the alternation takes to be back where it began, at the start of a cycle.
pub data Wheel { source: Source, cycles: Count }

pub fn wheels(node: Node) -> List<Wheel> {
  inner = node.children().flat_map(wheels)
  match node.shape {
    :alternation(choices) if choices.size > 1 => {
      own = Wheel { source: node.source, cycles: Count(choices.size) }
      [own] + inner.map(wheel => Wheel { ..wheel, cycles: wheel.cycles.times(choices.size) })
    }
    :repeat(_, times) => inner.map(wheel => Wheel { ..wheel, cycles: sped_up(wheel.cycles, times) })
    else => inner
  }
}
