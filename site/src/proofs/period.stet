// The inductions behind period.stet's claims.
part of period

proof fn multiples_come_round(node: Node, turns: Int, multiple: Int) {
  require comes_round(node, turns), turns > 0, multiple >= 0, multiple % turns == 0
  claim comes_round(node, multiple)

  comes_round_again(node, turns, multiple / turns)
}

proof fn comes_round_again(node: Node, turns: Int, laps: Int) {
  require comes_round(node, turns), turns >= 0, laps >= 0
  claim comes_round(node, turns * laps)

  match node.shape {
    :sound(_) | :rest => {}
    :sequence(steps) => all_come_round_again(steps.nodes, turns, laps)
    :layers(layers) => all_come_round_again(layers, turns, laps)
    :alternation(choices) =>
      choices_come_round_again(choices, turns / lap(choices), laps, choices.nodes.size)
    :repeat(repeated, star) =>
      comes_round_again(repeated, turns / star.turns_in_a_lap() * star.repeats_in_a_lap(), laps)
    :slow(slowed, parts) => comes_round_again(slowed, turns / parts, laps)
    :spread(hit, _) => comes_round_again(hit, turns, laps)
  }
}

proof fn all_come_round_again(nodes: [Node], turns: Int, laps: Int) {
  require turns >= 0, laps >= 0, every node in nodes { comes_round(node, turns) }
  claim every node in nodes { comes_round(node, turns * laps) }

  prove every node in nodes { comes_round(node, turns * laps) } by {
    comes_round_again(node, turns, laps)
  }
}

proof fn choices_come_round_again(choices: Steps, laps: Int, times: Int, done: Int) {
  require laps >= 0, times >= 0, 0 <= done <= choices.nodes.size
  require choices_come_round(choices, laps, done)
  claim choices_come_round(choices, laps * times, done)

  if done > 0 {
    choices_come_round_again(choices, laps, times, done - 1)
    comes_round_again(choices.nodes[done - 1], laps * choices.portions[done - 1].weight, times)
  }
}

proof fn each_choice_comes_round(choices: Steps, laps: Int, done: Int, position: Int) {
  require 0 <= position < done <= choices.nodes.size, choices_come_round(choices, laps, done)
  claim comes_round(choices.nodes[position], laps * choices.portions[position].weight)

  if position < done - 1 { each_choice_comes_round(choices, laps, done - 1, position) }
}

// Whole laps later, the choice is the same, and it has had a turn for each of its shares in each
// lap.
proof fn laps_later(choices: Steps, turn: Int, laps: Int) {
  require turn >= 0, laps >= 0

  spec later = turn + laps * lap(choices)
  claim chosen(choices, later) == chosen(choices, turn)
  claim chosen_turn(choices, later)
    == chosen_turn(choices, turn) + laps * choices.portions[chosen(choices, turn)].weight

  division_is_unique(later, lap(choices), turn / lap(choices) + laps, turn % lap(choices))
}

// A star that has come round takes the same number, and has played a lap's repeats in each lap.
proof fn star_comes_round(node: Node, turns: Int, turn: Int) {
  require comes_round(node, turns), turns >= 0, turn >= 0
  claim steps_in(node, turn + turns) == steps_in(node, turn)
  claim if node.shape is :repeat(_, star) {
    repeats_before(star, turn + turns)
      == repeats_before(star, turn) + turns / star.turns_in_a_lap() * star.repeats_in_a_lap()
  }

  if node.shape is :repeat(_, star) {
    size = star.turns_in_a_lap()
    count_repeats(star, turn / size, turn % size)
    count_repeats(star, turn / size + turns / size, turn % size)
  }
}

proof fn layers_play_again(layers: [Node], turns: Int, turn: Int, frame: Frame) {
  require turns >= 0, turn >= 0, every layer in layers { comes_round(layer, turns) }
  claim layers.flat_map(layer => events(layer, turn + turns, frame))
    == layers.flat_map(layer => events(layer, turn, frame))

  if layers.size > 0 {
    layers_play_again(layers[..layers.size - 1], turns, turn, frame)
    plays_again(layers[layers.size - 1], turns, turn, frame)
  }
}

proof fn steps_play_again(node: Node, turns: Int, turn: Int, frame: Frame, done: Int) {
  require comes_round(node, turns), turns >= 0, turn >= 0, 0 <= done <= steps_in(node, turn)
  require steps_in(node, turn + turns) == steps_in(node, turn)
  claim first_steps(node, turn + turns, frame, done) == first_steps(node, turn, frame, done)

  if done > 0 {
    steps_play_again(node, turns, turn, frame, done - 1)
    copies_play_again(node, turns, turn, frame, done - 1, copies_of(node, turn, done - 1))
  }
}

proof fn copies_play_again(
  node: Node,
  turns: Int,
  turn: Int,
  frame: Frame,
  position: Int,
  done: Int,
) {
  require comes_round(node, turns),
    turns >= 0,
    turn >= 0,
    0 <= position < steps_in(node, turn),
    done >= 0
  require steps_in(node, turn + turns) == steps_in(node, turn)
  claim first_copies(node, turn + turns, frame, position, done)
    == first_copies(node, turn, frame, position, done)

  if done > 0 {
    copies_play_again(node, turns, turn, frame, position, done - 1)
    step_plays_again(node, turns, turn, position, step_frame(node, turn, frame, position, done - 1))
  }
}

proof fn step_plays_again(node: Node, turns: Int, turn: Int, position: Int, frame: Frame) {
  require comes_round(node, turns), turns >= 0, turn >= 0, 0 <= position < steps_in(node, turn)
  require steps_in(node, turn + turns) == steps_in(node, turn)
  claim one_step(node, turn + turns, position, frame) == one_step(node, turn, position, frame)

  star_comes_round(node, turns, turn)
  match node.shape {
    :sequence(steps) => plays_again(steps.nodes[position], turns, turn, frame)
    // Under a star, the inner node moves on once for each repeat.
    :repeat(repeated, star) => plays_again(
      repeated,
      turns / star.turns_in_a_lap() * star.repeats_in_a_lap(),
      repeats_before(star, turn) + position,
      frame,
    )
    // The hits of a spread share its turn.
    :spread(hit, _) => plays_again(hit, turns, turn, frame)
    else => {}
  }
}
