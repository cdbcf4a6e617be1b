// The inductions behind trail.stet's claims. They show that a piece's text picks out the layer that
// played it, and that its start picks out the step.
part of trail

// Says that the node's step, layer, choice or part in `cell` is one that plays the event.
spec fn comes_from(event: Event, cell: Cell, node: Node, turn: Int, frame: Frame) -> Bool {
  require turn >= 0, is_cell_of(cell, node)

  position = cell.position
  match node.shape {
    :layers(layers) => is_among(event, events(layers[position], turn, frame))
    :alternation(choices) =>
      cell.first_share <= turn % lap(choices) < cell.first_share + cell.weight
    :slow(_, parts) => position == turn % parts
    else => is_among(
      event,
      one_step(node, turn, position, step_frame(node, frame, position, cell.copy_number)),
    )
  }
}

// A node only plays what's written in it.
proof fn is_written_in(node: Node, turn: Int, frame: Frame, event: Event) {
  require turn >= 0,
    frame.is_proper(),
    is_well_placed(node),
    is_among(event, events(node, turn, frame))
  claim node.source.encloses(event.source) and event.frame.is_proper()

  match node.shape {
    :sound(_) | :rest => {}
    :layers(layers) => is_written_in_a_layer(layers, turn, frame, event)
    :alternation(choices) =>
      is_written_in(choices.nodes[chosen(choices, turn)], chosen_turn(choices, turn), frame, event)
    :slow(slowed, parts) =>
      is_written_in(slowed, turn / parts, frame.stretched(turn % parts, parts), event)
    else => is_written_in_a_step(node, turn, frame, steps_in(node), event)
  }
}

proof fn is_written_in_a_layer(layers: [Node], turn: Int, frame: Frame, event: Event) {
  require turn >= 0, frame.is_proper(), every layer in layers { is_well_placed(layer) }
  require is_among(event, layers.flat_map(layer => events(layer, turn, frame)))
  claim event.frame.is_proper()
  claim any layer in layers {
    is_among(event, events(layer, turn, frame)) and layer.source.encloses(event.source)
  }

  if layers.size > 0 {
    last = layers[layers.size - 1]
    if is_among(event, events(last, turn, frame)) {
      is_written_in(last, turn, frame, event)
    } else {
      is_written_in_a_layer(layers[..layers.size - 1], turn, frame, event)
    }
  }
}

// Says that this copy of a step plays the event.
spec fn is_played_by(
  event: Event,
  node: Node,
  turn: Int,
  frame: Frame,
  position: Int,
  copy_number: Int,
) -> Bool {
  require turn >= 0

  0 <= position < steps_in(node)
    and 0 <= copy_number < copies_of(node, position)
    and is_among(
      event,
      one_step(node, turn, position, step_frame(node, frame, position, copy_number)),
    )
}

proof fn is_written_in_a_step(node: Node, turn: Int, frame: Frame, done: Int, event: Event) {
  require turn >= 0, frame.is_proper(), is_well_placed(node), 0 <= done <= steps_in(node)
  require is_among(event, first_steps(node, turn, frame, done))
  claim node.source.encloses(event.source) and event.frame.is_proper()
}

// What a node's steps play comes from the step that it starts in.
proof fn starts_in_its_step(node: Node, turn: Int, frame: Frame, done: Int, event: Event) {
  require turn >= 0, frame.is_proper(), event.frame.is_proper(), 0 <= done <= steps_in(node)
  require is_among(event, first_steps(node, turn, frame, done))

  spec start = Instant { numerator: event.frame.from, denominator: event.frame.parts }
  claim any position in 0..done {
    any copy_number in 0..copies_of(node, position) {
      is_within(start, step_frame(node, frame, position, copy_number))
        and is_played_by(event, node, turn, frame, position, copy_number)
    }
  }
}
