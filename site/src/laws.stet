// The brief's rules about filling and alternating, proved from what the notation means. Since
// `unfold` is proved to give exactly those events, they hold for what it returns too.
import ./meaning { Event, Frame, division, events, first_steps, one_step }
import ./node { Node }

// Any instant, as a fraction of the cycle.
pub spec data Instant { numerator: Int, denominator: Int }

pub spec fn is_within(instant: Instant, frame: Frame) -> Bool {
  frame.from * instant.denominator
    <= instant.numerator * frame.parts
    < frame.to * instant.denominator
}

// How many of these sounds and rests are under way at an instant.
pub spec fn under_way(played: [Event], instant: Instant) -> Int {
  played.count(event => is_within(instant, event.frame))
}

pub spec fn has_layers(node: Node) -> Bool {
  match node.shape {
    :sound(_) | :rest => false
    :layers(_) => true
    :sequence(steps) => steps.count(step => has_layers(step)) > 0
    :alternation(choices) => choices.count(choice => has_layers(choice)) > 0
    :repeat(repeated, _) => has_layers(repeated)
    :slow(slowed, _) => has_layers(slowed)
    :spread(hit, _) => has_layers(hit)
  }
}

// Nothing is under way outside a node's span, and something always is inside it. Only a comma
// can make that more than one thing.
pub spec fn is_filled(node: Node, is_inside: Bool, count: Int) -> Bool {
  if not is_inside { count == 0 } else if has_layers(node) { count >= 1 } else { count == 1 }
}

// However deeply it's nested, a node's sounds and rests fill its span exactly.
pub proof fn fills_its_span(node: Node, turn: Int, frame: Frame, instant: Instant) {
  require turn >= 0, instant.denominator > 0, frame.is_proper()
  claim is_filled(node, is_within(instant, frame), under_way(events(node, turn, frame), instant))

  match node.shape {
    :sound(_) | :rest => {}
    :layers(layers) => layers_fill(layers, turn, frame, instant)
    :alternation(choices) =>
      fills_its_span(choices[turn % choices.size], turn / choices.size, frame, instant)
    :slow(slowed, parts) =>
      fills_its_span(slowed, turn / parts, frame.stretched(turn % parts, parts), instant)
    else => steps_fill(node, turn, frame, division(node), instant)
  }
}

proof fn layers_fill(layers: [Node], turn: Int, frame: Frame, instant: Instant) {
  require turn >= 0, instant.denominator > 0, frame.is_proper()

  spec count = under_way(layers.flat_map(layer => events(layer, turn, frame)), instant)
  claim if is_within(instant, frame) { count >= layers.size } else { count == 0 }

  if layers.size > 0 {
    layers_fill(layers[..layers.size - 1], turn, frame, instant)
    fills_its_span(layers[layers.size - 1], turn, frame, instant)
  }
}

// The first `done` steps fill just that much of the span.
proof fn steps_fill(node: Node, turn: Int, frame: Frame, done: Int, instant: Instant) {
  require turn >= 0, instant.denominator > 0, frame.is_proper(), 0 <= done <= division(node)

  spec count = division(node)
  spec is_inside = is_within(instant, frame)
    and instant.numerator * (frame.parts * count)
      < frame.step(done, count).from * instant.denominator
  claim is_filled(node, is_inside, under_way(first_steps(node, turn, frame, done), instant))

  if done > 0 {
    steps_fill(node, turn, frame, done - 1, instant)
    step_fills(node, turn, done - 1, frame.step(done - 1, count), instant)
  }
}

pub proof fn step_fills(node: Node, turn: Int, position: Int, frame: Frame, instant: Instant) {
  require turn >= 0, instant.denominator > 0, frame.is_proper(), 0 <= position < division(node)
  claim is_filled(
    node,
    is_within(instant, frame),
    under_way(one_step(node, turn, position, frame), instant),
  )

  // A step is either a smaller node or an empty slot, which is one rest.
  match node.shape {
    :sequence(steps) => fills_its_span(steps[position], turn, frame, instant)
    :repeat(repeated, times) => fills_its_span(repeated, turn * times + position, frame, instant)
    :spread(hit, _) => fills_its_span(hit, turn, frame, instant)
    else => {}
  }
}

// How many of an alternation's turns before this one picked the choice at `position`.
pub spec fn times_chosen(position: Int, choice_count: Int, turn: Int) -> Int {
  require choice_count > 0

  range_list(0, turn).count(earlier => earlier % choice_count == position)
}

// A choice has moved on once for each time that it was chosen before, and for nothing else.
pub proof fn advances_only_when_chosen(node: Node, turn: Int, frame: Frame) {
  require turn >= 0
  claim if node.shape is :alternation(choices) {
    chosen = turn % choices.size
    events(node, turn, frame)
      == events(choices[chosen], times_chosen(chosen, choices.size, turn), frame)
  }

  if node.shape is :alternation(choices) { count_choices(turn % choices.size, choices.size, turn) }
}

pub proof fn count_choices(position: Int, choice_count: Int, turn: Int) {
  require 0 <= position < choice_count, turn >= 0
  claim times_chosen(position, choice_count, turn)
    == turn / choice_count + (if position < turn % choice_count { 1 } else { 0 })

  if turn > 0 { count_choices(position, choice_count, turn - 1) }
}
