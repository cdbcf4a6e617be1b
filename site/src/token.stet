// Splits a pattern's text into words and signs, so that each can have a color of its own.
import scan { Scanner }
import ./node { Source }
import ./words { can_start_name, is_at_numbered_sign, read_word, read_word_after_sign, skip_spaces }

pub data Token { text: Text, source: Source }

// This works on any text, since a pattern is colored while it still has mistakes.
pub fn tokens(text: Str) -> List<Token> {
  var input = scan.new(text), found = List<Token>()
  while not input.is_at_end() {
    has_number = is_at_numbered_sign(input)
    if input.next() is some(first) and can_start_name(first) { _ = read_word(edit input) }
    end_token(edit found, input)

    // The 2_ of bd*2_ isn't one word, as it would be anywhere else.
    if has_number {
      skip_spaces(edit input)
      end_token(edit found, input)

      // An underscore never begins a word, even here.
      while input.eat("_") { end_token(edit found, input) }
      _ = read_word_after_sign(edit input)
      end_token(edit found, input)
    }
  }

  found
}

// Adds whatever has been read since the last token.
fn end_token(edit found: List<Token>, input: Scanner) {
  source = Source { from: found.last()?.source.to else 0, to: input.offset() }
  if source.from < source.to {
    found.push(Token { text: source.text_in(input.text), source })
  }
}
