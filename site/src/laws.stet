// The brief's rules about filling and alternating, proved from what the notation means. Since
// `unfold` is proved to give exactly those events, they hold for what it returns too.
import ./meaning {
  Event, Frame, chosen, chosen_turn, copies_of, division, events, first_copies, first_steps, lap,
  one_step, repeats_before, shares_of_first, step_frame, steps_in, times_on, weight_of,
}
import ./node { Node }
import ./star { Star, count_repeats }
import ./steps { Portion, Steps }

// Any instant, as a fraction of the cycle.
pub spec data Instant { numerator: Int, denominator: Int }

pub spec fn is_within(instant: Instant, frame: Frame) -> Bool {
  frame.from * instant.denominator
    <= instant.numerator * frame.parts
    < frame.to * instant.denominator
}

// How far through a frame's full length an instant is, which is `done` out of `size`.
pub spec data Progress { done: Int, size: Int }

pub spec fn progress(instant: Instant, frame: Frame) -> Progress {
  Progress {
    done: instant.numerator * frame.parts - frame.full_from * instant.denominator,
    size: frame.full_size * instant.denominator,
  }
}

// An instant is in a step just when it's in the step's parent, and within the step's shares of
// that.
pub proof fn is_within_step(instant: Instant, frame: Frame, first: Int, weight: Int, count: Int) {
  require instant.denominator > 0, frame.is_proper(), count > 0

  spec own = frame.step(first, weight, count)
  spec outer = progress(instant, frame)
  claim own.is_proper() or own.is_cut_away()
  claim progress(instant, own)
    == Progress { done: outer.done * count - first * outer.size, size: weight * outer.size }
  claim is_within(instant, own)
    == (is_within(instant, frame)
      and first * outer.size <= outer.done * count < (first + weight) * outer.size)
}

// How many of these sounds and rests are under way at an instant.
pub spec fn under_way(played: [Event], instant: Instant) -> Int {
  played.count(event => is_within(instant, event.frame))
}

pub spec fn has_layers(node: Node) -> Bool {
  match node.shape {
    :sound(_) | :rest => false
    :layers(_) => true
    :sequence(steps) => steps.nodes.count(step => has_layers(step)) > 0
    :alternation(choices) => choices.nodes.count(choice => has_layers(choice)) > 0
    :repeat(repeated, _) => has_layers(repeated)
    :slow(slowed, _) => has_layers(slowed)
    :spread(hit, _) => has_layers(hit)
  }
}

// Nothing is under way outside a node's span, and something always is inside it. Only a comma
// can make that more than one thing.
pub spec fn is_filled(node: Node, is_inside: Bool, count: Int) -> Bool {
  if not is_inside { count == 0 } else if has_layers(node) { count >= 1 } else { count == 1 }
}

// However deeply it's nested, a node's sounds and rests fill its span exactly.
pub proof fn fills_its_span(node: Node, turn: Int, frame: Frame, instant: Instant) {
  require turn >= 0, instant.denominator > 0, frame.is_proper()
  claim is_filled(node, is_within(instant, frame), under_way(events(node, turn, frame), instant))

  match node.shape {
    :sound(_) | :rest => {}
    :layers(layers) => layers_fill(layers, turn, frame, instant)
    :alternation(choices) => fills_its_span(
      choices.nodes[chosen(choices, turn)],
      chosen_turn(choices, turn),
      frame,
      instant,
    )
    :slow(slowed, parts) =>
      fills_its_span(slowed, turn / parts, frame.stretched(turn % parts, parts), instant)
    else => steps_fill(node, turn, frame, steps_in(node, turn), instant)
  }
}

proof fn layers_fill(layers: [Node], turn: Int, frame: Frame, instant: Instant) {
  require turn >= 0, instant.denominator > 0, frame.is_proper()

  spec count = under_way(layers.flat_map(layer => events(layer, turn, frame)), instant)
  claim if is_within(instant, frame) { count >= layers.size } else { count == 0 }

  if layers.size > 0 {
    layers_fill(layers[..layers.size - 1], turn, frame, instant)
    fills_its_span(layers[layers.size - 1], turn, frame, instant)
  }
}

// Says that the instant is in the frame, and within the first `done` of its `count` shares.
spec fn is_within_first(instant: Instant, frame: Frame, done: Int, count: Int) -> Bool {
  so_far = progress(instant, frame)
  is_within(instant, frame) and so_far.done * count < done * so_far.size
}

// The first `done` steps fill just their own shares of the span.
proof fn steps_fill(node: Node, turn: Int, frame: Frame, done: Int, instant: Instant) {
  require turn >= 0, instant.denominator > 0, frame.is_proper(), 0 <= done <= steps_in(node, turn)
  claim is_filled(
    node,
    is_within_first(instant, frame, shares_of_first(node, turn, done), division(node, turn)),
    under_way(first_steps(node, turn, frame, done), instant),
  )

  if done > 0 {
    steps_fill(node, turn, frame, done - 1, instant)
    copies_fill(node, turn, frame, done - 1, copies_of(node, turn, done - 1), instant)
  }
}

// So do the first `done` copies of a step.
proof fn copies_fill(
  node: Node,
  turn: Int,
  frame: Frame,
  position: Int,
  done: Int,
  instant: Instant,
) {
  require turn >= 0,
    instant.denominator > 0,
    frame.is_proper(),
    0 <= position < steps_in(node, turn),
    done >= 0

  spec first = shares_of_first(node, turn, position)
  claim is_filled(
    node,
    is_within_first(
      instant,
      frame,
      first + done * weight_of(node, turn, position),
      division(node, turn),
    ) and not is_within_first(instant, frame, first, division(node, turn)),
    under_way(first_copies(node, turn, frame, position, done), instant),
  )

  if done > 0 {
    copies_fill(node, turn, frame, position, done - 1, instant)
    weight = weight_of(node, turn, position)
    is_within_step(instant, frame, first + (done - 1) * weight, weight, division(node, turn))
    step_fills(node, turn, position, step_frame(node, turn, frame, position, done - 1), instant)
  }
}

pub proof fn step_fills(node: Node, turn: Int, position: Int, frame: Frame, instant: Instant) {
  require turn >= 0, instant.denominator > 0, 0 <= position < steps_in(node, turn)
  require frame.is_proper() or frame.is_cut_away()
  claim is_filled(
    node,
    is_within(instant, frame),
    under_way(one_step(node, turn, position, frame), instant),
  )

  if frame.is_cut_away() { return }

  // A step is either a smaller node or an empty slot, which is one rest.
  match node.shape {
    :sequence(steps) => fills_its_span(steps.nodes[position], turn, frame, instant)
    :repeat(repeated, star) =>
      fills_its_span(repeated, repeats_before(star, turn) + position, frame, instant)
    :spread(hit, _) => fills_its_span(hit, turn, frame, instant)
    else => {}
  }
}

// Whichever number a star takes, it has that many repeats. Before any cut, they're equally long,
// and run end to end from the start of its space to the end.
pub proof fn repeats_share_equally(node: Node, turn: Int, frame: Frame, position: Int) {
  require turn >= 0, 0 <= position < steps_in(node, turn)
  claim if node.shape is :repeat(_, star) {
    (times, own) = (times_on(star, turn), step_frame(node, turn, frame, position, 0))
    steps_in(node, turn) == times
      and copies_of(node, turn, position) == 1
      and own.parts == frame.parts * times
      and own.full_size == frame.full_size
      and own.full_from == frame.full_from * times + position * own.full_size
  }
}

// In every lap, a star takes its numbers in the order that they're written, once for each copy.
pub proof fn goes_round_its_list(star: Star, laps: Int, position: Int, copy_number: Int) {
  require laps >= 0, 0 <= position < star.entries.size
  require 0 <= copy_number < star.entries[position].copies

  spec place = star.edges[position] + copy_number
  claim times_on(star, laps * star.turns_in_a_lap() + place) == star.entries[position].times

  count_repeats(star, laps, place)
}

// A star with one number plays it on every turn, and moves what's under it on by that many.
pub proof fn plain_star_is_steady(star: Star, turn: Int) {
  require star.entries.size == 1, turn >= 0

  spec times = star.entries[0].times
  claim times_on(star, turn) == times and repeats_before(star, turn) == turn * times

  if turn > 0 { plain_star_is_steady(star, turn - 1) }
}

// How many of an alternation's turns before this one went to the choice that has `weight` shares of
// each lap, from `first` on.
spec fn times_chosen(first: Int, weight: Int, lap_size: Int, turn: Int) -> Int {
  require lap_size > 0

  range_list(0, turn).count(earlier => first <= earlier % lap_size < first + weight)
}

pub spec fn times_copy_was_chosen(
  choices: Steps,
  turn: Int,
  position: Int,
  copy_number: Int,
) -> Int {
  require 0 <= position < choices.nodes.size

  weight = choices.portions[position].weight
  times_chosen(choices.edges[position] + copy_number * weight, weight, lap(choices), turn)
}

// A choice has moved on once for each time that it was chosen before, and for nothing else. That
// goes for each of its copies by itself.
pub proof fn advances_only_when_chosen(
  node: Node,
  turn: Int,
  frame: Frame,
  position: Int,
  copy_number: Int,
) {
  require turn >= 0
  claim if node.shape is :alternation(choices)
      and is_its_turn(choices, turn, position, copy_number) {
    events(node, turn, frame) == events(
      choices.nodes[position],
      times_copy_was_chosen(choices, turn, position, copy_number),
      frame,
    )
  }

  if node.shape is :alternation(choices) and is_its_turn(choices, turn, position, copy_number) {
    counts_its_own_turns(choices, turn, position, copy_number)
  }
}

// Says that there's such a copy of a choice, and that this turn is one of its shares.
pub spec fn is_its_turn(choices: Steps, turn: Int, position: Int, copy_number: Int) -> Bool {
  if not 0 <= position < choices.nodes.size { return false }
  Portion { weight, copies, .. } = choices.portions[position]
  first = choices.edges[position] + copy_number * weight
  0 <= copy_number < copies and first <= turn % lap(choices) < first + weight
}

// Every turn is some copy's, so the rule above leaves none out.
pub proof fn no_turn_is_missed(choices: Steps, turn: Int) {
  require turn >= 0

  spec position = chosen(choices, turn)
  spec copy_number =
    (turn % lap(choices) - choices.edges[position]) / choices.portions[position].weight
  claim is_its_turn(choices, turn, position, copy_number)
}

pub proof fn counts_its_own_turns(choices: Steps, turn: Int, position: Int, copy_number: Int) {
  require turn >= 0, is_its_turn(choices, turn, position, copy_number)
  claim chosen(choices, turn) == position
  claim chosen_turn(choices, turn) == times_copy_was_chosen(choices, turn, position, copy_number)

  weight = choices.portions[position].weight
  (first, share) = (choices.edges[position] + copy_number * weight, turn % lap(choices))
  division_is_unique(share - choices.edges[position], weight, copy_number, share - first)
  count_choices(first, weight, lap(choices), turn)
}

proof fn count_choices(first: Int, weight: Int, lap_size: Int, turn: Int) {
  require 0 <= first, 1 <= weight <= lap_size - first, turn >= 0
  claim times_chosen(first, weight, lap_size, turn)
    == turn / lap_size * weight + min(max(turn % lap_size - first, 0), weight)

  if turn > 0 { count_choices(first, weight, lap_size, turn - 1) }
}
