// Reads the signs that follow a step, and their numbers.
import scan { Scanner }
import ./blame { unexpected }
import ./mistake { Mistake, NumberedSign }
import ./node { Slots, Source, Times, largest_number }
import ./spread { spread }
import ./star { Entry, Star }
import ./steps { Amount }
import ./words {
  has_moved_on, is_at_numbered_sign, next_char, read_word, read_word_after_sign, since, skip_spaces,
  touching_next,
}

type Number = Int where 0 <= it <= largest_number

pub fn read_star(edit input: Scanner) -> Star fails Mistake {
  claim has_moved_on(old input, input)

  var ahead = input
  _ = ahead.eat("*")
  skip_spaces(edit ahead)
  if ahead.peek() == some('<') {
    input = ahead
    return read_list(edit input)
  }

  from = input.offset()
  times = read_sign_and_number(edit input, :star)
  Star(Entry { times, copies: 1, source: since(from, input) })
}

fn read_list(edit input: Scanner) -> Star fails Mistake {
  claim has_moved_on(old input, input)

  from = input.offset()
  _ = input.eat("<")
  skip_spaces(edit input)
  var star = Star(read_entry(edit input))
  while not input.eat(">") {
    entry = read_entry(edit input)
    if not star.push(entry) { fail Mistake { problem: :too_long, source: entry.source } }
  }

  star.list = since(from, input)
  star
}

// Reads one of a list's numbers with its copies, and the spaces after them.
fn read_entry(edit input: Scanner) -> Entry fails Mistake {
  claim has_moved_on(old input, input)

  if input.peek() is none | some(']') { fail unexpected(input) }
  from = input.offset()
  word = read_word(edit input)
  if word.is_empty() { _ = input.next() }
  var source = since(from, input)
  not_allowed = Mistake { problem: :bad_list(largest_number), source }
  number = word_as_number(word, source) catch _ { fail not_allowed }
  times = Times.of(number else 0) else fail not_allowed
  skip_spaces(edit input)
  copies = read_copies(edit input, edit source)
  Entry { times, copies, source }
}

pub fn read_slots(edit input: Scanner) -> Slots fails Mistake {
  claim has_moved_on(old input, input)

  from = input.offset()
  _ = input.eat("(")
  numbers = read_spread_numbers(edit input) else []
  source = since(from, input)
  (hits, slots, rotation) = match numbers {
    [hits, slots] if slots > 0 => (hits, slots, 0)
    [hits, slots, rotation] if slots > 0 => (hits, slots, rotation)
    else => fail Mistake { problem: :bad_spread, source }
  }

  if hits > slots {
    fail Mistake { problem: :more_hits_than_slots(hits, slots), source }
  }

  spread(hits, slots, rotation)
}

// Reads numbers with commas between them, and the parenthesis that ends them.
fn read_spread_numbers(edit input: Scanner) -> List<Number>? fails Mistake {
  claim has_moved_on(old input, input)

  var numbers = List<Number>()
  loop {
    skip_spaces(edit input)
    from = input.offset()

    // This takes a whole word, so that 2.5 isn't read as a 2 with something after it.
    numbers.push(try word_as_number(read_word(edit input), since(from, input)))
    skip_spaces(edit input)
    if input.eat(")") { return numbers }
    if not input.eat(",") { return none }
  }
}

// Reads any @ and underscores, and extends the step's source over them.
pub fn read_weight(edit input: Scanner, edit source: Source) -> Amount fails Mistake {
  require source.to <= input.offset()
  claim has_moved_on(old input, input) and has_grown(old source, source, input)

  var weight: Amount = 1
  if input.peek() == some('@') {
    weight = read_sign_and_number(edit input, :at)
    end_sign(edit input, edit source)
  }

  while input.eat("_") {
    weight = Amount.of(weight + 1) else fail Mistake { problem: :too_long, source }
    end_sign(edit input, edit source)
  }

  weight
}

// Reads any exclamation marks, and extends the step's source over them.
pub fn read_copies(edit input: Scanner, edit source: Source) -> Amount fails Mistake {
  require source.to <= input.offset()
  claim has_moved_on(old input, input) and has_grown(old source, source, input)

  var copies: Amount = 1
  if input.peek() == some('!') and is_at_numbered_sign(input) {
    copies = read_sign_and_number(edit input, :exclamation_mark)
    end_sign(edit input, edit source)
  }

  while input.peek() == some('!') and not is_at_numbered_sign(input) {
    if touching_next(input) is some('[' | '<') {
      fail Mistake { problem: :bracket_for_copies, source: next_char(input) }
    }

    _ = input.eat("!")
    copies = Amount.of(copies + 1) else fail Mistake { problem: :too_long, source }
    end_sign(edit input, edit source)
  }

  copies
}

spec fn has_grown(before: Source, after: Source, input: Scanner) -> Bool {
  after.from == before.from and before.to <= after.to <= input.offset()
}

fn end_sign(edit input: Scanner, edit source: Source) {
  source = since(source.from, input)
  skip_spaces(edit input)
}

// Reads a *, /, @ or ! and the number that it needs.
pub fn read_sign_and_number(edit input: Scanner, sign: NumberedSign) -> Times fails Mistake {
  claim has_moved_on(old input, input)

  from = input.offset()
  _ = input.eat(sign.text)
  skip_spaces(edit input)
  number_from = input.offset()
  times = word_as_number(read_word_after_sign(edit input), since(number_from, input)) else 0
  if times == 0 {
    fail Mistake { problem: :bad_number(sign), source: since(from, input) }
  }

  times
}

// This is none if the word isn't all digits, and fails if it's too large.
fn word_as_number(word: Str, source: Source) -> Number? fails Mistake {
  if word.is_empty() or not word.bytes.all(byte => byte.is_digit()) { return none }
  if word.to_int() is some(whole) and Number.of(whole) is some(number) { return number }
  fail Mistake { problem: :too_large(largest_number), source }
}
