// Why a pattern takes as long as it does to repeat. Each alternation, slowed step or star's list is
// a wheel, which turns more slowly inside another wheel and faster under a star.
import ./count { Count }
import ./node { Node, Source }
import ./period { sped_up }

// `cycles` is how long the wheel takes to be back where it began, at the start of a cycle.
pub data Wheel { source: Source, cycles: Count }

pub fn wheels(node: Node) -> List<Wheel> {
  match node.shape {
    :alternation(choices) => {
      var inner = List<Wheel>()
      for position, choice in choices.nodes {
        inner.append(geared_up(wheels(choice), choices.portions[position].weight))
      }

      geared_down(node.source, choices.share_count(), inner)
    }
    :slow(slowed, parts) => geared_down(node.source, parts, wheels(slowed))
    :repeat(repeated, star) => {
      inner = geared_up(wheels(repeated), star.repeats_in_a_lap())
      if star.list is some(list) { geared_down(list, star.turns_in_a_lap(), inner) } else { inner }
    }
    else => node.children().flat_map(wheels)
  }
}

// The wheels of something that takes this many turns at a time.
fn geared_up(inner: [Wheel], turns: Int) -> List<Wheel> {
  if turns == 1 { return inner }
  inner.map(wheel => Wheel { ..wheel, cycles: sped_up(wheel.cycles, turns) })
}

// Something that takes this many turns to go round once, and then the wheels inside it.
fn geared_down(source: Source, turns: Int, inner: [Wheel]) -> List<Wheel> {
  if turns == 1 { return inner }
  [Wheel { source, cycles: Count(turns) }]
    + inner.map(wheel => Wheel { ..wheel, cycles: wheel.cycles.times(turns) })
}
