// How many cycles pass before every alternation is back at its first choice, every slowed step at
// its first part, and every star at its first number.
import ./count { Count }
import ./meaning {
  Frame, chosen, chosen_turn, copies_of, events, first_copies, first_steps, lap, one_step,
  repeats_before, step_frame, steps_in,
}
import ./node { Node }
import ./star { count_repeats }
import ./steps { Steps }

part proofs/period

// Says that moving a node on by this many turns leaves all of its choices, parts and numbers as
// they were.
pub spec fn comes_round(node: Node, turns: Int) -> Bool {
  match node.shape {
    :sound(_) | :rest => true
    :sequence(steps) => steps.nodes.count(step => not comes_round(step, turns)) == 0
    :layers(layers) => layers.count(layer => not comes_round(layer, turns)) == 0
    :alternation(choices) => turns % lap(choices) == 0
      and choices_come_round(choices, turns / lap(choices), choices.nodes.size)
    :repeat(repeated, star) => turns % star.turns_in_a_lap() == 0
      and comes_round(repeated, turns / star.turns_in_a_lap() * star.repeats_in_a_lap())
    :slow(slowed, parts) => turns % parts == 0 and comes_round(slowed, turns / parts)
    :spread(hit, _) => comes_round(hit, turns)
  }
}

// Says that the first `done` choices come round in this many of their alternation's laps.
spec fn choices_come_round(choices: Steps, laps: Int, done: Int) -> Bool {
  require 0 <= done <= choices.nodes.size

  done == 0
    or (choices_come_round(choices, laps, done - 1)
      and comes_round(choices.nodes[done - 1], laps * choices.portions[done - 1].weight))
}

// This is worked out from the brackets alone, so it's quick however long the answer is.
pub fn period(node: Node) -> Count {
  claim result.value() > 0 and comes_round(node, result.value())

  match node.shape {
    :sound(_) | :rest => Count(1)
    :layers(layers) => common_period(layers)
    :sequence(steps) => common_period(steps.nodes)
    :alternation(choices) => laps_to_come_round(choices).times(choices.share_count())
    :repeat(repeated, star) => {
      inner = period(repeated)
      laps = sped_up(inner, star.repeats_in_a_lap())
      proof multiples_come_round(repeated, inner.value(), laps.value() * star.repeats_in_a_lap())
      laps.times(star.turns_in_a_lap())
    }
    :slow(slowed, parts) => period(slowed).times(parts)
    :spread(hit, _) => period(hit)
  }
}

fn common_period(nodes: [Node]) -> Count {
  claim result.value() > 0 and every node in nodes { comes_round(node, result.value()) }

  var common = Count(1)
  for node in nodes {
    own = period(node)
    next = common.common_multiple(own)
    proof multiples_come_round(node, own.value(), next.value())
    common = next
  }

  common
}

// A choice takes a turn for each of its shares in every lap.
fn laps_to_come_round(choices: Steps) -> Count {
  claim result.value() > 0 and choices_come_round(choices, result.value(), choices.nodes.size)

  var laps = Count(1)
  for position, choice in choices.nodes {
    // The choices so far all come round in this many laps.
    invariant laps.value() > 0 and choices_come_round(choices, laps.value(), position)

    (own, weight) = (period(choice), choices.portions[position].weight)
    own_laps = sped_up(own, weight)
    next = laps.common_multiple(own_laps)
    proof multiples_come_round(choice, own.value(), own_laps.value() * weight)
    proof comes_round_again(choice, own_laps.value() * weight, next.value() / own_laps.value())
    proof choices_come_round_again(choices, laps.value(), next.value() / laps.value(), position)
    laps = next
  }

  laps
}

// The period of something that takes `times` turns for each of its parent's.
pub fn sped_up(inner: Count, times: Int) -> Count {
  require times > 0
  claim if inner.value() > 0 {
    result.value() > 0 and result.value() * times % inner.value() == 0
  }

  inner.common_multiple(Count(times)).divided_by(times).0
}

// A node that has come round plays just what it did before.
pub proof fn plays_again(node: Node, turns: Int, turn: Int, frame: Frame) {
  require comes_round(node, turns), turns >= 0, turn >= 0
  claim events(node, turn + turns, frame) == events(node, turn, frame)

  match node.shape {
    :sound(_) | :rest => {}
    :layers(layers) => layers_play_again(layers, turns, turn, frame)
    :alternation(choices) => {
      position = chosen(choices, turn)
      own_turns = turns / lap(choices) * choices.portions[position].weight
      each_choice_comes_round(choices, turns / lap(choices), choices.nodes.size, position)
      laps_later(choices, turn, turns / lap(choices))
      plays_again(choices.nodes[position], own_turns, chosen_turn(choices, turn), frame)
    }
    :slow(slowed, parts) =>
      plays_again(slowed, turns / parts, turn / parts, frame.stretched(turn % parts, parts))
    else => {
      star_comes_round(node, turns, turn)
      steps_play_again(node, turns, turn, frame, steps_in(node, turn))
    }
  }
}
