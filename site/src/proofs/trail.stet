// The inductions behind trail.stet's claims. They show that a piece's text picks out the layer that
// played it, and that its start picks out the step.
part of trail

// Says that the node's step, layer or choice at `position` is one that plays the event.
spec fn comes_from(
  event: Event,
  position: Int,
  node: Node,
  turn: Int,
  index: Int,
  parts: Int,
) -> Bool {
  require turn >= 0

  count = division(node)
  match node.shape {
    :layers(layers) =>
      0 <= position < layers.size and is_among(event, events(layers[position], turn, index, parts))
    :alternation(choices) => position == turn % choices.size
    else => 0 <= position < count
      and is_among(event, one_step(node, turn, position, index * count + position, parts * count))
  }
}

// A node only plays what's written in it.
proof fn is_written_in(node: Node, turn: Int, index: Int, parts: Int, event: Event) {
  require turn >= 0,
    parts > 0,
    is_well_placed(node),
    is_among(event, events(node, turn, index, parts))
  claim node.source.encloses(event.source) and event.parts > 0

  match node.shape {
    :sound(_) | :rest => {}
    :layers(layers) => is_written_in_a_layer(layers, turn, index, parts, event)
    :alternation(choices) =>
      is_written_in(choices[turn % choices.size], turn / choices.size, index, parts, event)
    else => is_written_in_a_step(node, turn, index, parts, division(node), event)
  }
}

proof fn is_written_in_a_layer(layers: [Node], turn: Int, index: Int, parts: Int, event: Event) {
  require turn >= 0, parts > 0, every layer in layers { is_well_placed(layer) }
  require is_among(event, layers.flat_map(layer => events(layer, turn, index, parts)))
  claim event.parts > 0
  claim any layer in layers {
    is_among(event, events(layer, turn, index, parts)) and layer.source.encloses(event.source)
  }

  if layers.size > 0 {
    last = layers[layers.size - 1]
    if is_among(event, events(last, turn, index, parts)) {
      is_written_in(last, turn, index, parts, event)
    } else {
      is_written_in_a_layer(layers[..layers.size - 1], turn, index, parts, event)
    }
  }
}

proof fn is_written_in_a_step(
  node: Node,
  turn: Int,
  index: Int,
  parts: Int,
  done: Int,
  event: Event,
) {
  require turn >= 0, parts > 0, is_well_placed(node), 0 <= done <= division(node)
  require is_among(event, first_steps(node, turn, index, parts, done))
  claim node.source.encloses(event.source) and event.parts > 0

  (last, count) = (done - 1, division(node))
  (own_index, own_parts) = (index * count + last, parts * count)
  if is_among(event, first_steps(node, turn, index, parts, last)) {
    is_written_in_a_step(node, turn, index, parts, last, event)
  } else {
    match node.shape {
      :sequence(steps) => is_written_in(steps[last], turn, own_index, own_parts, event)
      :repeat(repeated, times) =>
        is_written_in(repeated, turn * times + last, own_index, own_parts, event)
      :spread(hit, slots) if slots[last] => is_written_in(hit, turn, own_index, own_parts, event)
      else => {}
    }
  }
}

// What a node's steps play comes from the step that it starts in.
proof fn starts_in_its_step(
  node: Node,
  turn: Int,
  index: Int,
  parts: Int,
  done: Int,
  event: Event,
) {
  require turn >= 0, index >= 0, parts > 0, event.parts > 0, 0 <= done <= division(node)
  require is_among(event, first_steps(node, turn, index, parts, done))

  spec count = division(node)
  spec position = event.index * parts * count / event.parts % count
  claim 0 <= position < done
  claim is_among(event, one_step(node, turn, position, index * count + position, parts * count))

  last = done - 1
  if is_among(event, first_steps(node, turn, index, parts, last)) {
    starts_in_its_step(node, turn, index, parts, last, event)
  } else {
    start = Instant { numerator: event.index, denominator: event.parts }
    step_fills(node, turn, last, index * count + last, parts * count, start)
    prove is_within(start, event.index, event.parts)

    // The event is under way at its own start, and a step plays nothing outside its span.
    prove is_within(start, index * count + last, parts * count)
    prove event.index * parts * count / event.parts == index * count + last
  }
}
