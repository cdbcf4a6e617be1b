// How much a node can play, which is what the limits are about. Like meaning.stet, it never runs.
import ./fraction { most_parts, most_slowing }
import ./meaning {
  Frame, chosen, chosen_turn, copies_of, division, events, first_copies, first_steps,
  repeats_before, step_frame, steps_in,
}
import ./node { Node }
import ./steps { Steps }

// This is 1 if there are none, since nothing has fewer parts or pieces than that.
spec fn largest(numbers: [Int]) -> Int {
  claim result >= 1 and every number in numbers { number <= result }
  claim result == 1 or any number in numbers { number == result }

  if numbers.size == 0 { return 1 }
  max(largest(numbers[..numbers.size - 1]), numbers[numbers.size - 1])
}

// The most shares that a node itself has on any turn.
spec fn most_shares(node: Node) -> Int {
  if node.shape is :repeat(_, star) { star.largest } else { division(node, 0) }
}

// The most parts that a node can divide its span into, on any turn.
pub spec fn finest(node: Node) -> Int {
  claim result >= 1

  most_shares(node) * match node.shape {
    :sound(_) | :rest => 1
    :layers(layers) => largest(layers.map(inner => finest(inner)))
    :sequence(steps) | :alternation(steps) => largest(steps.nodes.map(inner => finest(inner)))
    :repeat(inner, _) | :slow(inner, _) | :spread(inner, _) => finest(inner)
  }
}

// The most that the slowings along one nesting multiply to.
pub spec fn slowest(node: Node) -> Int {
  claim result >= 1

  match node.shape {
    :sound(_) | :rest => 1
    :layers(layers) => largest(layers.map(inner => slowest(inner)))
    :sequence(steps) | :alternation(steps) => largest(steps.nodes.map(inner => slowest(inner)))
    :slow(inner, parts) => parts * slowest(inner)
    :repeat(inner, _) | :spread(inner, _) => slowest(inner)
  }
}

// Given this frame, the node neither divides the cycle too finely nor makes a sound too long.
pub spec fn fits(node: Node, frame: Frame) -> Bool {
  frame.parts * finest(node) <= most_parts
    and frame.full_size * slowest(node) <= most_slowing * frame.parts
}

// Then what's inside the node fits too, in whichever step it's given.
pub proof fn fits_in_a_step(node: Node, turn: Int, frame: Frame, first: Int, weight: Int) {
  require turn >= 0, fits(node, frame), frame.is_proper(), 1 <= weight <= division(node, turn)
  require node.shape is :sequence(_) | :repeat(_, _) | :spread(_, _)

  spec own = frame.step(first, weight, division(node, turn))
  claim own.parts <= most_parts
  claim match node.shape {
    :sequence(steps) => every step in steps.nodes { fits(step, own) }
    :repeat(inner, _) | :spread(inner, _) => fits(inner, own)
    else => true
  }

  match node.shape {
    :sequence(steps) => prove every step in steps.nodes { fits(step, own) } by {
      prove division(node, turn) * finest(step) <= finest(node) and slowest(step) <= slowest(node)
      fits_if_divided(node, step, frame, first, weight, division(node, turn))
    }
    :repeat(inner, _) | :spread(inner, _) =>
      fits_if_divided(node, inner, frame, first, weight, division(node, turn))
    else => {}
  }
}

proof fn fits_if_divided(
  outer: Node,
  inner: Node,
  frame: Frame,
  first: Int,
  weight: Int,
  count: Int,
) {
  require fits(outer, frame), frame.is_proper(), 1 <= weight <= count
  require count * finest(inner) <= finest(outer), slowest(inner) <= slowest(outer)
  claim fits(inner, frame.step(first, weight, count))

  prove weight * (frame.full_size * slowest(inner)) <= count * (most_slowing * frame.parts)
}

// How many sounds and rests a node would play, if every alternation made its busiest choice and
// every slowed step were played whole.
pub spec fn busiest(node: Node) -> Int {
  claim result >= 1

  match node.shape {
    :sound(_) | :rest => 1
    :layers(layers) => layers.sum(layer => busiest(layer))
    :sequence(steps) => busiest_steps(steps, steps.nodes.size)
    :alternation(choices) => largest(choices.nodes.map(choice => busiest(choice)))
    :repeat(repeated, star) => star.largest * busiest(repeated)
    :slow(slowed, _) => busiest(slowed)
    :spread(hit, slots) =>
      slots.count(is_hit => is_hit) * busiest(hit) + slots.count(is_hit => not is_hit)
  }
}

// The same for a sequence's first `done` steps, with all of their copies.
pub spec fn busiest_steps(steps: Steps, done: Int) -> Int {
  require 0 <= done <= steps.nodes.size
  claim result >= done

  if done == 0 { return 0 }
  last = done - 1
  busiest_steps(steps, last) + steps.portions[last].copies * busiest(steps.nodes[last])
}

// No turn plays more than that.
pub proof fn is_never_busier(node: Node, turn: Int, frame: Frame) {
  require turn >= 0
  claim events(node, turn, frame).size <= busiest(node)

  match node.shape {
    :sound(_) | :rest => {}
    :layers(layers) => layers_are_never_busier(layers, turn, frame)
    :alternation(choices) =>
      is_never_busier(choices.nodes[chosen(choices, turn)], chosen_turn(choices, turn), frame)
    :slow(slowed, parts) =>
      is_never_busier(slowed, turn / parts, frame.stretched(turn % parts, parts))
    else => steps_are_never_busier(node, turn, frame, steps_in(node, turn))
  }
}

proof fn layers_are_never_busier(layers: [Node], turn: Int, frame: Frame) {
  require turn >= 0
  claim layers.flat_map(layer => events(layer, turn, frame)).size
    <= layers.sum(layer => busiest(layer))

  if layers.size > 0 {
    layers_are_never_busier(layers[..layers.size - 1], turn, frame)
    is_never_busier(layers[layers.size - 1], turn, frame)
  }
}

proof fn steps_are_never_busier(node: Node, turn: Int, frame: Frame, done: Int) {
  require turn >= 0, 0 <= done <= steps_in(node, turn)
  claim first_steps(node, turn, frame, done).size <= match node.shape {
    :sequence(steps) => busiest_steps(steps, done)
    :repeat(repeated, _) => done * busiest(repeated)
    :spread(hit, slots) => slots[..done].count(is_hit => is_hit) * busiest(hit)
      + slots[..done].count(is_hit => not is_hit)
    else => done
  }

  if done > 0 {
    steps_are_never_busier(node, turn, frame, done - 1)
    copies_are_never_busier(node, turn, frame, done - 1, copies_of(node, turn, done - 1))
  }
}

proof fn copies_are_never_busier(node: Node, turn: Int, frame: Frame, position: Int, done: Int) {
  require turn >= 0, 0 <= position < steps_in(node, turn), done >= 0
  claim first_copies(node, turn, frame, position, done).size
    <= done * match node.shape {
      :sequence(steps) => busiest(steps.nodes[position])
      :repeat(repeated, _) => busiest(repeated)
      :spread(hit, slots) if slots[position] => busiest(hit)
      else => 1
    }

  if done > 0 {
    own = step_frame(node, turn, frame, position, done - 1)
    copies_are_never_busier(node, turn, frame, position, done - 1)

    // The last copy is either a smaller node or an empty slot, which is one rest.
    match node.shape {
      :sequence(steps) => is_never_busier(steps.nodes[position], turn, own)
      :repeat(repeated, star) =>
        is_never_busier(repeated, repeats_before(star, turn) + position, own)
      :spread(hit, _) => is_never_busier(hit, turn, own)
      else => {}
    }
  }
}
