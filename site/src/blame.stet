// Decides what's at fault when the reader comes to something that can't be there. The reader keeps
// nothing for this, since the text so far says which brackets are open.
import scan { Scanner }
import ./mistake { Mistake, Problem }
import ./node { Source }
import ./words { Bracket, follows_a_step, next_char }

pub fn unexpected(input: Scanner) -> Mistake {
  if bracket_at_fault(input) is some(mistake) { return mistake }
  problem: Problem = match input.peek() {
    none | some(',' | ']' | '>') => :missing_step
    some(')') => :unopened(")")
    some(sign) if follows_a_step(sign) => :nothing_to_change("{sign}")
    some(sign) => :unknown("{sign}")
  }

  Mistake { problem, source: next_char(input) }
}

// The mistake, if the text ends inside a bracket, or a ] or > doesn't match the innermost open one.
fn bracket_at_fault(input: Scanner) -> Mistake? {
  closing = Bracket.all.first_where(bracket => input.rest.starts_with(bracket.closer))
  if closing is none and not input.is_at_end() { return none }

  open = open_brackets(input.text_since(0))
  if closing is some(kind) and not open.any(opening => opening.bracket == kind) {
    return Mistake { problem: :unopened(kind.closer), source: next_char(input) }
  }

  Opening { bracket, source } = try open.last()
  problem: Problem = match closing {
    none => :unclosed(bracket.opener, bracket.closer)
    some(kind) if kind != bracket => :still_open(bracket.opener, bracket.closer, kind.closer)
    some(_) => return none
  }

  Mistake { problem, source }
}

data Opening { bracket: Bracket, source: Source }

// The brackets that are open at the end of some text that has been read, outermost first.
fn open_brackets(text: Str) -> List<Opening> {
  var open = List<Opening>()
  for at, byte in text.bytes {
    for bracket in Bracket.all {
      if bracket.opener.has(byte) {
        open.push(Opening { bracket, source: Source { from: at, to: at + 1 } })
      }

      if bracket.closer.has(byte) { _ = open.pop() }
    }
  }

  open
}
