// Reads a pattern's text into a tree, by this grammar:
//
//     layers = steps ("," steps)*
//     steps  = step+
//     step   = (name | "~" | "[" layers "]" | "<" layers ">") suffix*
//     suffix = "*" number | "/" number | "(" number "," number ("," number)? ")"
import scan { Scanner }
import unicode
import ./mistake { Mistake, NumberedSign, Problem }
import ./node {
  Node, Nodes, Shape, Slots, Source, Times, are_in_order, is_well_placed, largest_number,
  lies_within,
}
import ./spread { spread }

type Number = Int where 0 <= it <= largest_number

table Bracket | opener: Str | closer: Str {
  square      | "["         | "]"
  angle       | "<"         | ">"
}

pub fn parse(text: Str) -> Node fails Mistake {
  claim if succeeds { is_well_placed(result) and result.source.to <= text.size }

  whole = Source { from: 0, to: text.size }
  if is_only_spaces(text) { fail Mistake { problem: :blank, source: whole } }
  if text.find('"') is some(at) {
    fail Mistake { problem: :quote, source: Source { from: at, to: at + 1 } }
  }

  if find_broken_word(text) is some(source) { fail Mistake { problem: :broken_word, source } }

  var input = scan.new(text)
  root = read_layers(edit input, :square) catch TooDeep(_) {
    fail Mistake { problem: :too_deep, source: whole }
  }

  if not input.is_at_end() { fail unexpected(input) }
  root
}

// A word with something invisible inside it looks like one step, and could be meant as two.
fn find_broken_word(text: Str) -> Source? {
  var input = scan.new(text)
  while not input.is_at_end() {
    from = input.offset()
    if read_word(edit input).is_empty() {
      _ = input.next()
      continue
    }

    _ = input.eat_chars_while(is_invisible)
    if not read_word(edit input).is_empty() { return since(from, input) }
  }

  none
}

spec fn has_moved_on(before: Scanner, after: Scanner) -> Bool {
  after.text == before.text and before.offset() <= after.offset()
}

spec fn was_read(node: Node, before: Scanner, after: Scanner) -> Bool {
  is_well_placed(node) and before.offset() <= node.source.from and node.source.to <= after.offset()
}

// Reads up to a closing bracket or the end of the text. The steps are a sequence unless they're
// in angle brackets.
fn read_layers(edit input: Scanner, bracket: Bracket) -> Node fails Mistake | TooDeep {
  claim has_moved_on(old input, input)
  claim if succeeds { was_read(result, old input, input) }

  var layers: Nodes = [read_steps(edit input, bracket)]
  while input.eat(",") {
    invariant are_in_order(layers, old input.offset(), input.offset(), 1)

    layers.push(read_steps(edit input, bracket))
  }

  joined(layers, nodes => :layers(nodes))
}

fn read_steps(edit input: Scanner, bracket: Bracket) -> Node fails Mistake | TooDeep {
  claim has_moved_on(old input, input)
  claim if succeeds { was_read(result, old input, input) }

  skip_spaces(edit input)
  if is_after_steps(input) {
    fail Mistake { problem: :missing_step, source: next_char(input) }
  }

  var steps: Nodes = [read_step(edit input)]
  while not is_after_steps(input) {
    invariant are_in_order(steps, old input.offset(), input.offset(), 0)

    steps.push(read_step(edit input))
  }

  joined(steps, nodes => if bracket == :angle { :alternation(nodes) } else { :sequence(nodes) })
}

fn is_after_steps(input: Scanner) -> Bool { input.peek() is none | some(',' | ']' | '>') }

// Makes several nodes into one. A lone node needs no parent, since it would fill it.
inline fn joined(take nodes: Nodes, shape_of: fn(Nodes) -> Shape) -> Node {
  if nodes.size == 1 { return nodes[0] }
  source = Source { from: nodes[0].source.from, to: nodes[nodes.size - 1].source.to }
  Node { shape: shape_of(nodes), source }
}

// Reads a step, and the spaces after it.
fn read_step(edit input: Scanner) -> Node fails Mistake | TooDeep {
  max_depth 100
  claim has_moved_on(old input, input)
  claim if succeeds { was_read(result, old input, input) }

  from = input.offset()
  var step = Node { shape: read_shape(edit input), source: since(from, input) }
  loop {
    skip_spaces(edit input)
    shape: Shape = match input.peek() {
      some('*') => :repeat(step, read_times(edit input, :star))
      some('/') => :slow(step, read_times(edit input, :slash))
      some('(') => :spread(step, read_slots(edit input))
      else => return step
    }

    step = Node { shape, source: since(from, input) }
  }
}

fn read_shape(edit input: Scanner) -> Shape fails Mistake | TooDeep {
  claim has_moved_on(old input, input)
  claim if succeeds { lies_within(result, old input.offset(), input.offset()) }

  match input.peek() {
    some('[') => read_bracket(edit input, :square)
    some('<') => read_bracket(edit input, :angle)
    some(first) if can_start_name(first) => :sound(read_word(edit input))
    else => if input.eat("~") { :rest } else { fail unexpected(input) }
  }
}

fn read_bracket(edit input: Scanner, bracket: Bracket) -> Shape fails Mistake | TooDeep {
  claim has_moved_on(old input, input)
  claim if succeeds { lies_within(result, old input.offset(), input.offset()) }

  unclosed = Mistake {
    problem: :unclosed(bracket.opener, bracket.closer),
    source: next_char(input),
  }

  _ = input.eat(bracket.opener)
  if is_only_spaces(input.rest) { fail unclosed }
  inside = read_layers(edit input, bracket)
  if not input.eat(bracket.closer) { fail unclosed }

  // A bracket round a lone step stays in the tree, so that the step keeps its own source.
  if is_bare_group(inside) { return inside.shape }
  if bracket == :angle { :alternation([inside]) } else { :sequence([inside]) }
}

// Whether this is a row of steps or layers that has no brackets of its own.
fn is_bare_group(node: Node) -> Bool {
  children = node.children()
  children.size > 1 and children[0].source.from == node.source.from
}

fn read_times(edit input: Scanner, sign: NumberedSign) -> Times fails Mistake {
  claim has_moved_on(old input, input)

  from = input.offset()
  _ = input.eat(sign.text)
  times = read_number(edit input) else 0
  if times == 0 {
    fail Mistake { problem: :bad_number(sign), source: since(from, input) }
  }

  times
}

fn read_slots(edit input: Scanner) -> Slots fails Mistake {
  claim has_moved_on(old input, input)

  from = input.offset()
  _ = input.eat("(")
  numbers = read_numbers(edit input) else []
  source = since(from, input)
  (hits, slots, rotation) = match numbers {
    [hits, slots] if slots > 0 => (hits, slots, 0)
    [hits, slots, rotation] if slots > 0 => (hits, slots, rotation)
    else => fail Mistake { problem: :bad_spread, source }
  }

  if hits > slots {
    fail Mistake { problem: :more_hits_than_slots(hits, slots), source }
  }

  spread(hits, slots, rotation)
}

// Reads numbers with commas between them, and the parenthesis that ends them.
fn read_numbers(edit input: Scanner) -> List<Number>? fails Mistake {
  claim has_moved_on(old input, input)

  var numbers = List<Number>()
  loop {
    numbers.push(try read_number(edit input))
    skip_spaces(edit input)
    if input.eat(")") { return numbers }
    if not input.eat(",") { return none }
  }
}

// This reads a whole word, so that 2.5 isn't taken for a 2 with something after it.
fn read_number(edit input: Scanner) -> Number? fails Mistake {
  claim has_moved_on(old input, input)

  skip_spaces(edit input)
  from = input.offset()
  word = read_word(edit input)
  if word.is_empty() or not word.bytes.all(byte => byte.is_digit()) { return none }
  if word.to_int() is some(whole) and Number.of(whole) is some(number) { return number }
  fail Mistake { problem: :too_large(largest_number), source: since(from, input) }
}

// Besides letters and digits, a word can have the signs in names such as bd:3, f#4 and c'maj.
pub fn read_word(edit input: Scanner) -> Text {
  input.eat_chars_while(c => can_start_name(c) or c is ':' | '#' | '.' | '-' | '_' | '\'')
}

// Unicode counts some invisible characters as letters or marks.
pub fn can_start_name(c: Char) -> Bool { unicode.is_word_char(c) and not is_invisible(c) }

fn is_invisible(c: Char) -> Bool {
  not c.is_space() and (unicode.is_default_ignorable(c) or unicode.category(c) == :control)
}

// Chat programs slip unusual spaces and invisible marks into what's pasted from them.
fn counts_as_space(c: Char) -> Bool { c.is_space() or is_invisible(c) }

fn is_only_spaces(text: Str) -> Bool { text.chars.all(counts_as_space) }

fn skip_spaces(edit input: Scanner) { _ = input.eat_chars_while(counts_as_space) }

fn unexpected(input: Scanner) -> Mistake {
  source = next_char(input)
  sign = if input.peek() is some(c) { "{c}" } else { "" }
  problem: Problem = match sign {
    "]" | ">" | ")" => :unopened(sign)
    "*" | "/" | "(" => :nothing_to_change(sign)
    else => :unknown(sign)
  }

  Mistake { problem, source }
}

fn since(from: Size, input: Scanner) -> Source { Source { from, to: input.offset() } }

fn next_char(input: Scanner) -> Source {
  var ahead = copy input
  _ = ahead.next()
  since(input.offset(), ahead)
}
