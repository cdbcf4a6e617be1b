// Reads a pattern's text into a tree, by this grammar:
//
//     layers = steps ("," steps)*
//     steps  = (step ("@" number)? "_"* ("!" number)? "!"*)+
//     step   = (name | "~" | "[" layers "]" | "<" layers ">") suffix*
//     suffix = "*" (number | list) | "/" number | "(" number "," number ("," number)? ")"
//     list   = "<" (number ("!" number)? "!"*)+ ">"
//
// This file has the steps, layers and brackets. What follows a step is read in signs.stet.
import scan { Scanner }
import ./blame { unexpected }
import ./mistake { Mistake }
import ./node { Node, Nodes, Shape, Source, are_in_order, is_well_placed, lies_within }
import ./signs { read_copies, read_sign_and_number, read_slots, read_star, read_weight }
import ./steps { Portion, Steps }
import ./words {
  Bracket, can_start_name, find_broken_word, follows_a_step, has_moved_on, is_only_spaces,
  next_char, read_name, since, skip_spaces,
}

pub fn parse(text: Str) -> Node fails Mistake {
  claim if succeeds { is_well_placed(result) and result.source.to <= text.size }

  whole = Source { from: 0, to: text.size }
  if is_only_spaces(text) { fail Mistake { problem: :blank, source: whole } }
  if text.find('"') is some(at) {
    fail Mistake { problem: :quote, source: Source { from: at, to: at + 1 } }
  }

  if find_broken_word(text) is some(source) { fail Mistake { problem: :broken_word, source } }

  var input = scan.new(text)
  root = read_layers(edit input, :square) catch TooDeep(_) {
    fail Mistake { problem: :too_deep, source: whole }
  }

  if not input.is_at_end() { fail unexpected(input) }
  root
}

spec fn was_read(node: Node, before: Scanner, after: Scanner) -> Bool {
  is_well_placed(node) and before.offset() <= node.source.from and node.source.to <= after.offset()
}

// Reads up to a closing bracket or the end of the text. The steps are a sequence unless they're
// in angle brackets.
fn read_layers(edit input: Scanner, bracket: Bracket) -> Node fails Mistake | TooDeep {
  claim has_moved_on(old input, input)
  claim if succeeds { was_read(result, old input, input) }

  var layers: Nodes = [read_steps(edit input, bracket)]
  while input.eat(",") {
    invariant are_in_order(layers, old input.offset(), input.offset(), 1)

    // If the text ends here, the comma is blamed ahead of any bracket that's still open.
    skip_spaces(edit input)
    if input.is_at_end() {
      fail Mistake { problem: :missing_step, source: next_char(input) }
    }

    layers.push(read_steps(edit input, bracket))
  }

  if layers.size == 1 { return layers[0] }
  source = Source { from: layers[0].source.from, to: layers[layers.size - 1].source.to }
  Node { shape: :layers(layers), source }
}

fn read_steps(edit input: Scanner, bracket: Bracket) -> Node fails Mistake | TooDeep {
  claim has_moved_on(old input, input)
  claim if succeeds { was_read(result, old input, input) }

  skip_spaces(edit input)
  if is_after_steps(input) { fail unexpected(input) }

  (first, first_portion) = read_portioned(edit input, bracket)

  // A lone step with no signs after it needs no parent, since it would fill it.
  if is_after_steps(input) and first_portion == plain(first) { return first }

  from = first.source.from
  var steps = Steps(first, first_portion), to = first_portion.source.to
  while not is_after_steps(input) {
    invariant are_in_order(steps.nodes, from, to, 0)

    (step, portion) = read_portioned(edit input, bracket)
    if not steps.push(step, portion) { fail Mistake { problem: :too_long, source: portion.source } }
    to = portion.source.to
  }

  Node { shape: grouped(steps, bracket), source: Source { from, to } }
}

fn grouped(take steps: Steps, bracket: Bracket) -> Shape {
  if bracket == :angle { :alternation(steps) } else { :sequence(steps) }
}

fn plain(step: Node) -> Portion { Portion { weight: 1, copies: 1, source: step.source } }

fn is_after_steps(input: Scanner) -> Bool { input.peek() is none | some(',' | ']' | '>') }

// Reads a step with its weight and copies, and the spaces after them.
fn read_portioned(edit input: Scanner, bracket: Bracket) -> (Node, Portion)
    fails Mistake | TooDeep {
  claim has_moved_on(old input, input)
  claim if succeeds {
    was_read(result.0, old input, input)
      and result.1.source.from == result.0.source.from
      and result.0.source.to <= result.1.source.to <= input.offset()
  }

  var step = read_step(edit input), source = step.source
  weight = read_weight(edit input, edit source)

  // In angle brackets, a weight slows the choice over as many turns as it has shares.
  if bracket == :angle and weight > 1 { step = Node { shape: :slow(step, weight), source } }

  copies = read_copies(edit input, edit source)
  if input.peek() is some(sign) and follows_a_step(sign) {
    fail Mistake { problem: :out_of_order("{sign}"), source: next_char(input) }
  }

  (step, Portion { weight, copies, source })
}

// Reads a step, and the spaces after it.
fn read_step(edit input: Scanner) -> Node fails Mistake | TooDeep {
  max_depth 100
  claim has_moved_on(old input, input)
  claim if succeeds { was_read(result, old input, input) }

  from = input.offset()
  var step = Node { shape: read_shape(edit input), source: since(from, input) }
  loop {
    skip_spaces(edit input)
    shape: Shape = match input.peek() {
      some('*') => :repeat(step, read_star(edit input))
      some('/') => :slow(step, read_sign_and_number(edit input, :slash))
      some('(') => :spread(step, read_slots(edit input))
      else => return step
    }

    step = Node { shape, source: since(from, input) }
  }
}

fn read_shape(edit input: Scanner) -> Shape fails Mistake | TooDeep {
  claim has_moved_on(old input, input)
  claim if succeeds { lies_within(result, old input.offset(), input.offset()) }

  match input.peek() {
    some('[') => read_bracket(edit input, :square)
    some('<') => read_bracket(edit input, :angle)
    some(first) if can_start_name(first) => :sound(read_name(edit input))
    else => if input.eat("~") { :rest } else { fail unexpected(input) }
  }
}

fn read_bracket(edit input: Scanner, bracket: Bracket) -> Shape fails Mistake | TooDeep {
  claim has_moved_on(old input, input)
  claim if succeeds { lies_within(result, old input.offset(), input.offset()) }

  _ = input.eat(bracket.opener)
  inside = read_layers(edit input, bracket)
  if not input.eat(bracket.closer) { fail unexpected(input) }

  // A bracket round a lone step stays in the tree, so that the step keeps its own source.
  if is_bare_group(inside) { return inside.shape }
  grouped(Steps(inside, plain(inside)), bracket)
}

// Whether this is a row of steps or layers that has no brackets of its own.
fn is_bare_group(node: Node) -> Bool {
  match node.shape {
    :layers(layers) => layers[0].source.from == node.source.from
    :sequence(steps) | :alternation(steps) => steps.nodes[0].source.from == node.source.from
    else => false
  }
}
