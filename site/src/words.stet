// What a line is made of: its words, signs, brackets and spaces, and which of them touch. The
// reader and the coloring of the text both go by these.
import scan { Scanner }
import unicode
import ./mistake { Mistake }
import ./node { Source }

const underscore = ascii_set("_")

pub table Bracket | opener: Str | closer: Str {
  square          | "["         | "]"
  angle           | "<"         | ">"
}

// Unicode counts some invisible characters as letters or marks.
pub fn can_start_name(c: Char) -> Bool { unicode.is_word_char(c) and not is_invisible(c) }

// Besides letters and digits, a word can have the signs in names such as bd:3, f#4 and c'maj.
pub fn read_word(edit input: Scanner) -> Text {
  input.eat_chars_while(c => can_start_name(c) or c is ':' | '#' | '.' | '-' | '_' | '\'')
}

// Reads a sound's name. The bracket in bd:<0 3> is meant as the rest of it, and not as the next
// step.
pub fn read_name(edit input: Scanner) -> Text fails Mistake {
  claim has_moved_on(old input, input)

  from = input.offset()
  name = read_word(edit input)
  if name.ends_with(":") or name.ends_with("'") {
    var ahead = past_invisibles(input)
    if ahead.next() is some('[' | '<') {
      fail Mistake { problem: :bracket_in_name, source: since(from, ahead) }
    }
  }

  name
}

// Reads the word that stands where a sign's number should. Any underscores at its end are left,
// since it isn't a name.
pub fn read_word_after_sign(edit input: Scanner) -> Text {
  var ahead = copy input
  word = read_word(edit ahead)
  number = word.trim_end_chars(underscore)
  _ = input.eat(number)
  number
}

// Whether this is one of the signs that change the step before them.
pub fn follows_a_step(sign: Char) -> Bool { sign is '*' | '/' | '(' | '@' | '_' | '!' }

// A ! only has a number if that touches it. One such as -1 or .5 counts, so that it's refused.
pub fn is_at_numbered_sign(input: Scanner) -> Bool {
  match input.peek() {
    some('*' | '/' | '@') => true
    some('!') => touching_next(input) is some('0'..='9' | '-' | '.')
    else => false
  }
}

// What's seen straight after the next character.
pub fn touching_next(input: Scanner) -> Char? { past_invisibles(past_next(input)).peek() }

// A word with something invisible inside it looks like one step, and could be meant as two.
pub fn find_broken_word(text: Str) -> Source? {
  var input = scan.new(text)
  while not input.is_at_end() {
    // An underscore is only part of a word that has already begun.
    if input.eat("_") { continue }
    from = input.offset()
    if read_word(edit input).is_empty() {
      _ = input.next()
      continue
    }

    input = past_invisibles(input)
    if not read_word(edit input).is_empty() { return since(from, input) }
  }

  none
}

// Two things still touch if there's nothing to see between them.
fn past_invisibles(input: Scanner) -> Scanner {
  var ahead = copy input
  _ = ahead.eat_chars_while(is_invisible)
  ahead
}

fn is_invisible(c: Char) -> Bool {
  not c.is_space() and (unicode.is_default_ignorable(c) or unicode.category(c) == :control)
}

// Chat programs slip unusual spaces and invisible marks into what's pasted from them.
fn counts_as_space(c: Char) -> Bool { c.is_space() or is_invisible(c) }

pub fn is_only_spaces(text: Str) -> Bool { text.chars.all(counts_as_space) }

pub fn skip_spaces(edit input: Scanner) { _ = input.eat_chars_while(counts_as_space) }

fn past_next(input: Scanner) -> Scanner {
  var ahead = copy input
  _ = ahead.next()
  ahead
}

pub fn next_char(input: Scanner) -> Source { since(input.offset(), past_next(input)) }

pub fn since(from: Size, input: Scanner) -> Source { Source { from, to: input.offset() } }

pub spec fn has_moved_on(before: Scanner, after: Scanner) -> Bool {
  after.text == before.text and before.offset() <= after.offset()
}
