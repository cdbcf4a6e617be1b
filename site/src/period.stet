// How many cycles pass before every alternation is back at its first choice, and every slowed step
// at its first part.
import ./count { Count }
import ./meaning { Frame, division, events, first_steps, one_step }
import ./node { Node }

part proofs/period

// Says that moving a node on by this many turns leaves all of its choices and parts as they were.
pub spec fn comes_round(node: Node, turns: Int) -> Bool {
  match node.shape {
    :sound(_) | :rest => true
    :sequence(steps) => steps.count(step => not comes_round(step, turns)) == 0
    :layers(layers) => layers.count(layer => not comes_round(layer, turns)) == 0
    :alternation(choices) => turns % choices.size == 0
      and choices.count(choice => not comes_round(choice, turns / choices.size)) == 0
    :repeat(repeated, times) => comes_round(repeated, turns * times)
    :slow(slowed, parts) => turns % parts == 0 and comes_round(slowed, turns / parts)
    :spread(hit, _) => comes_round(hit, turns)
  }
}

// This is worked out from the brackets alone, so it's quick however long the answer is.
pub fn period(node: Node) -> Count {
  claim result.value() > 0 and comes_round(node, result.value())

  match node.shape {
    :sound(_) | :rest => Count(1)
    :sequence(nodes) | :layers(nodes) => common_period(nodes)
    :alternation(choices) => common_period(choices).times(choices.size)
    :repeat(repeated, times) => {
      inner = period(repeated)
      outer = sped_up(inner, times)
      proof multiples_come_round(repeated, inner.value(), outer.value() * times)
      outer
    }
    :slow(slowed, parts) => period(slowed).times(parts)
    :spread(hit, _) => period(hit)
  }
}

fn common_period(nodes: [Node]) -> Count {
  claim result.value() > 0 and every node in nodes { comes_round(node, result.value()) }

  var common = Count(1)
  for node in nodes {
    own = period(node)
    next = common.common_multiple(own)
    proof multiples_come_round(node, own.value(), next.value())
    common = next
  }

  common
}

// The period of something that takes `times` turns for each of its parent's.
pub fn sped_up(inner: Count, times: Int) -> Count {
  require times > 0
  claim if inner.value() > 0 {
    result.value() > 0 and result.value() * times % inner.value() == 0
  }

  inner.common_multiple(Count(times)).divided_by(times).0
}

// A node that has come round plays just what it did before.
pub proof fn plays_again(node: Node, turns: Int, turn: Int, frame: Frame) {
  require comes_round(node, turns), turns >= 0, turn >= 0
  claim events(node, turn + turns, frame) == events(node, turn, frame)

  match node.shape {
    :sound(_) | :rest => {}
    :layers(layers) => layers_play_again(layers, turns, turn, frame)
    :alternation(choices) => {
      count = choices.size
      plays_again(choices[turn % count], turns / count, turn / count, frame)
    }
    :slow(slowed, parts) =>
      plays_again(slowed, turns / parts, turn / parts, frame.stretched(turn % parts, parts))
    else => steps_play_again(node, turns, turn, frame, division(node))
  }
}
