// The induction behind slowing.stet's claim. What's under way in a node depends only on how far
// through it the instant is, and not on where the node is or how it has been cut.
part of slowing

spec data View { frame: Frame, instant: Instant }

spec fn View.is_open(self) -> Bool {
  @frame.is_proper() and @instant.denominator > 0 and is_within(@instant, @frame)
}

spec fn are_in_step(a: View, b: View) -> Bool {
  a.is_open() and b.is_open() and progress(a.instant, a.frame) == progress(b.instant, b.frame)
}

proof fn looks_the_same(node: Node, turn: Int, a: View, b: View) {
  require turn >= 0, are_in_step(a, b)
  claim glimpses(events(node, turn, a.frame), a.instant)
    == glimpses(events(node, turn, b.frame), b.instant)

  match node.shape {
    :sound(_) | :rest => {}
    :layers(layers) => layers_look_the_same(layers, turn, a, b)
    :alternation(choices) =>
      looks_the_same(choices.nodes[chosen(choices, turn)], chosen_turn(choices, turn), a, b)
    :slow(slowed, parts) => looks_the_same(
      slowed,
      turn / parts,
      View { ..a, frame: a.frame.stretched(turn % parts, parts) },
      View { ..b, frame: b.frame.stretched(turn % parts, parts) },
    )
    else => steps_look_the_same(node, turn, a, b, steps_in(node, turn))
  }
}

proof fn layers_look_the_same(layers: [Node], turn: Int, a: View, b: View) {
  require turn >= 0, are_in_step(a, b)
  claim glimpses(layers.flat_map(layer => events(layer, turn, a.frame)), a.instant)
    == glimpses(layers.flat_map(layer => events(layer, turn, b.frame)), b.instant)

  if layers.size > 0 {
    layers_look_the_same(layers[..layers.size - 1], turn, a, b)
    looks_the_same(layers[layers.size - 1], turn, a, b)
  }
}

proof fn steps_look_the_same(node: Node, turn: Int, a: View, b: View, done: Int) {
  require turn >= 0, are_in_step(a, b), 0 <= done <= steps_in(node, turn)
  claim glimpses(first_steps(node, turn, a.frame, done), a.instant)
    == glimpses(first_steps(node, turn, b.frame, done), b.instant)

  if done > 0 {
    steps_look_the_same(node, turn, a, b, done - 1)
    copies_look_the_same(node, turn, a, b, done - 1, copies_of(node, turn, done - 1))
  }
}

proof fn copies_look_the_same(node: Node, turn: Int, a: View, b: View, position: Int, done: Int) {
  require turn >= 0, are_in_step(a, b), 0 <= position < steps_in(node, turn), done >= 0
  claim glimpses(first_copies(node, turn, a.frame, position, done), a.instant)
    == glimpses(first_copies(node, turn, b.frame, position, done), b.instant)

  if done > 0 {
    copies_look_the_same(node, turn, a, b, position, done - 1)
    own_a = View { ..a, frame: step_frame(node, turn, a.frame, position, done - 1) }
    own_b = View { ..b, frame: step_frame(node, turn, b.frame, position, done - 1) }
    weight = weight_of(node, turn, position)
    first = shares_of_first(node, turn, position) + (done - 1) * weight
    is_within_step(a.instant, a.frame, first, weight, division(node, turn))
    is_within_step(b.instant, b.frame, first, weight, division(node, turn))
    step_looks_the_same(node, turn, position, own_a, own_b)
  }
}

// The instant is either at the same point of both steps, or in neither.
proof fn step_looks_the_same(node: Node, turn: Int, position: Int, a: View, b: View) {
  require turn >= 0,
    0 <= position < steps_in(node, turn),
    a.instant.denominator > 0,
    b.instant.denominator > 0
  require a.frame.is_proper() or a.frame.is_cut_away(), b.frame.is_proper() or b.frame.is_cut_away()
  require are_in_step(a, b) or not (is_within(a.instant, a.frame) or is_within(b.instant, b.frame))
  claim glimpses(one_step(node, turn, position, a.frame), a.instant)
    == glimpses(one_step(node, turn, position, b.frame), b.instant)

  // A step is either a smaller node or an empty slot, and it plays nothing outside its span.
  if are_in_step(a, b) {
    match node.shape {
      :sequence(steps) => looks_the_same(steps.nodes[position], turn, a, b)
      :repeat(repeated, star) =>
        looks_the_same(repeated, repeats_before(star, turn) + position, a, b)
      :spread(hit, _) => looks_the_same(hit, turn, a, b)
      else => {}
    }
  } else {
    step_fills(node, turn, position, a.frame, a.instant)
    step_fills(node, turn, position, b.frame, b.instant)
  }
}
