// The inductions behind period.stet's claims.
part of period

proof fn multiples_come_round(node: Node, turns: Int, multiple: Int) {
  require comes_round(node, turns), turns > 0, multiple >= 0, multiple % turns == 0
  claim comes_round(node, multiple)

  comes_round_again(node, turns, multiple / turns)
}

proof fn comes_round_again(node: Node, turns: Int, laps: Int) {
  require comes_round(node, turns), turns >= 0, laps >= 0
  claim comes_round(node, turns * laps)

  match node.shape {
    :sound(_) | :rest => {}
    :sequence(steps) => all_come_round_again(steps, turns, laps)
    :layers(layers) => all_come_round_again(layers, turns, laps)
    :alternation(choices) => all_come_round_again(choices, turns / choices.size, laps)
    :repeat(repeated, times) => comes_round_again(repeated, turns * times, laps)
    :spread(hit, _) => comes_round_again(hit, turns, laps)
  }
}

proof fn all_come_round_again(nodes: [Node], turns: Int, laps: Int) {
  require turns >= 0, laps >= 0, every node in nodes { comes_round(node, turns) }
  claim every node in nodes { comes_round(node, turns * laps) }

  prove every node in nodes { comes_round(node, turns * laps) } by {
    comes_round_again(node, turns, laps)
  }
}

proof fn layers_play_again(layers: [Node], turns: Int, turn: Int, index: Int, parts: Int) {
  require turns >= 0, turn >= 0, every layer in layers { comes_round(layer, turns) }
  claim layers.flat_map(layer => events(layer, turn + turns, index, parts))
    == layers.flat_map(layer => events(layer, turn, index, parts))

  if layers.size > 0 {
    layers_play_again(layers[..layers.size - 1], turns, turn, index, parts)
    plays_again(layers[layers.size - 1], turns, turn, index, parts)
  }
}

proof fn steps_play_again(node: Node, turns: Int, turn: Int, index: Int, parts: Int, done: Int) {
  require comes_round(node, turns), turns >= 0, turn >= 0, 0 <= done <= division(node)
  claim first_steps(node, turn + turns, index, parts, done)
    == first_steps(node, turn, index, parts, done)

  if done > 0 {
    (last, count) = (done - 1, division(node))
    steps_play_again(node, turns, turn, index, parts, last)
    step_plays_again(node, turns, turn, last, index * count + last, parts * count)
  }
}

proof fn step_plays_again(
  node: Node,
  turns: Int,
  turn: Int,
  position: Int,
  index: Int,
  parts: Int,
) {
  require comes_round(node, turns), turns >= 0, turn >= 0, 0 <= position < division(node)
  claim one_step(node, turn + turns, position, index, parts)
    == one_step(node, turn, position, index, parts)

  // Under a star, the inner node moves on `times` as far.
  match node.shape {
    :sequence(steps) => plays_again(steps[position], turns, turn, index, parts)
    :repeat(repeated, times) =>
      plays_again(repeated, turns * times, turn * times + position, index, parts)
    :spread(hit, _) => plays_again(hit, turns, turn, index, parts)
    else => {}
  }
}
