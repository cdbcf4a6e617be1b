// The inductions behind trail.stet's claims. They show that a piece's text picks out the layer that
// played it, and that its start picks out the step.
part of trail

// Says that the node's step, layer, choice or part in `cell` is one that plays the event.
spec fn comes_from(event: Event, cell: Cell, node: Node, turn: Int, frame: Frame) -> Bool {
  require turn >= 0, is_cell_of(cell, node, turn)

  position = cell.position
  match node.shape {
    :layers(layers) => is_among(event, events(layers[position], turn, frame))
    :alternation(choices) => is_its_turn(choices, turn, position, cell.copy_number)
    :slow(_, parts) => position == turn % parts
    else => is_among(
      event,
      one_step(node, turn, position, step_frame(node, turn, frame, position, cell.copy_number)),
    )
  }
}

// A node only plays what's written in it.
proof fn is_written_in(node: Node, turn: Int, frame: Frame, event: Event) {
  require turn >= 0,
    frame.is_proper(),
    is_well_placed(node),
    is_among(event, events(node, turn, frame))
  claim node.source.encloses(event.source) and event.frame.is_proper()

  match node.shape {
    :sound(_) | :rest => {}
    :layers(layers) => is_written_in_a_layer(layers, turn, frame, event)
    :alternation(choices) =>
      is_written_in(choices.nodes[chosen(choices, turn)], chosen_turn(choices, turn), frame, event)
    :slow(slowed, parts) =>
      is_written_in(slowed, turn / parts, frame.stretched(turn % parts, parts), event)
    else => is_written_in_a_step(node, turn, frame, steps_in(node, turn), event)
  }
}

proof fn is_written_in_a_layer(layers: [Node], turn: Int, frame: Frame, event: Event) {
  require turn >= 0, frame.is_proper(), every layer in layers { is_well_placed(layer) }
  require is_among(event, layers.flat_map(layer => events(layer, turn, frame)))
  claim event.frame.is_proper()
  claim any layer in layers {
    is_among(event, events(layer, turn, frame)) and layer.source.encloses(event.source)
  }

  if layers.size > 0 {
    last = layers[layers.size - 1]
    if is_among(event, events(last, turn, frame)) {
      is_written_in(last, turn, frame, event)
    } else {
      is_written_in_a_layer(layers[..layers.size - 1], turn, frame, event)
    }
  }
}

proof fn is_written_in_a_step(node: Node, turn: Int, frame: Frame, done: Int, event: Event) {
  require turn >= 0, frame.is_proper(), is_well_placed(node), 0 <= done <= steps_in(node, turn)
  require is_among(event, first_steps(node, turn, frame, done))
  claim node.source.encloses(event.source) and event.frame.is_proper()

  if is_among(event, first_steps(node, turn, frame, done - 1)) {
    is_written_in_a_step(node, turn, frame, done - 1, event)
  } else {
    is_written_in_a_copy(node, turn, frame, done - 1, copies_of(node, turn, done - 1), event)
  }
}

proof fn is_written_in_a_copy(
  node: Node,
  turn: Int,
  frame: Frame,
  position: Int,
  done: Int,
  event: Event,
) {
  require turn >= 0,
    frame.is_proper(),
    is_well_placed(node),
    0 <= position < steps_in(node, turn),
    done >= 0
  require is_among(event, first_copies(node, turn, frame, position, done))
  claim node.source.encloses(event.source) and event.frame.is_proper()

  own = step_frame(node, turn, frame, position, done - 1)
  if is_among(event, first_copies(node, turn, frame, position, done - 1)) {
    is_written_in_a_copy(node, turn, frame, position, done - 1, event)
  } else {
    match node.shape {
      :sequence(steps) => is_written_in(steps.nodes[position], turn, own, event)
      :repeat(repeated, star) =>
        is_written_in(repeated, repeats_before(star, turn) + position, own, event)
      :spread(hit, slots) if slots[position] => is_written_in(hit, turn, own, event)
      else => {}
    }
  }
}

// Says that `share` is the one of the frame's `count` shares in which the event starts.
spec fn starts_in_share(event: Event, frame: Frame, share: Int, count: Int) -> Bool {
  so_far = progress(Instant { numerator: event.frame.from, denominator: event.frame.parts }, frame)
  share * so_far.size <= so_far.done * count < (share + 1) * so_far.size
}

// Says that the step at `position` has this share, and that its copy there plays the event.
spec fn is_played_at(
  event: Event,
  node: Node,
  turn: Int,
  frame: Frame,
  position: Int,
  share: Int,
) -> Bool {
  require turn >= 0, 0 <= position < steps_in(node, turn)

  first = shares_of_first(node, turn, position)
  own = step_frame(node, turn, frame, position, (share - first) / weight_of(node, turn, position))
  first <= share < shares_of_first(node, turn, position + 1)
    and is_among(event, one_step(node, turn, position, own))
}

// What a node's steps play comes from the copy that has the share it starts in.
proof fn starts_in_its_step(
  node: Node,
  turn: Int,
  frame: Frame,
  done: Int,
  event: Event,
  share: Int,
) {
  require turn >= 0, frame.is_proper(), event.frame.is_proper(), 0 <= done <= steps_in(node, turn)
  require is_among(event, first_steps(node, turn, frame, done))
  require starts_in_share(event, frame, share, division(node, turn))
  claim any position in 0..done { is_played_at(event, node, turn, frame, position, share) }

  if is_among(event, first_steps(node, turn, frame, done - 1)) {
    starts_in_its_step(node, turn, frame, done - 1, event, share)
  } else {
    starts_in_its_copy(node, turn, frame, done - 1, copies_of(node, turn, done - 1), event, share)
  }
}

proof fn starts_in_its_copy(
  node: Node,
  turn: Int,
  frame: Frame,
  position: Int,
  done: Int,
  event: Event,
  share: Int,
) {
  require turn >= 0,
    frame.is_proper(),
    event.frame.is_proper(),
    0 <= position < steps_in(node, turn)
  require 0 <= done <= copies_of(node, turn, position)
  require is_among(event, first_copies(node, turn, frame, position, done))
  require starts_in_share(event, frame, share, division(node, turn))
  claim is_played_at(event, node, turn, frame, position, share)

  last = done - 1
  if is_among(event, first_copies(node, turn, frame, position, last)) {
    starts_in_its_copy(node, turn, frame, position, last, event, share)
  } else {
    // The event is under way at its own start, and a step plays nothing outside its span.
    start = Instant { numerator: event.frame.from, denominator: event.frame.parts }
    weight = weight_of(node, turn, position)
    first = shares_of_first(node, turn, position) + last * weight
    is_within_step(start, frame, first, weight, division(node, turn))
    step_fills(node, turn, position, step_frame(node, turn, frame, position, last), start)
    prove is_within(start, event.frame)
    prove is_within(start, step_frame(node, turn, frame, position, last))
    prove first <= share < first + weight
    prove (share - shares_of_first(node, turn, position)) / weight == last
  }
}
