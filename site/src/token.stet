// Splits a pattern's text into words and signs, so that each can have a color of its own.
import scan
import ./node { Source }
import ./parse { can_start_name, read_word }
import ./trail { Level }

pub data Token { text: Text, source: Source }

// This works on any text, since a pattern is colored while it still has mistakes.
pub fn tokens(text: Str) -> List<Token> {
  var input = scan.new(text), found = List<Token>()
  while not input.is_at_end() {
    from = input.offset()
    if input.next() is some(first) and can_start_name(first) { _ = read_word(edit input) }
    found.push(Token { text: input.text_since(from), source: Source { from, to: input.offset() } })
  }

  found
}

// The stretches of text that belong to these levels themselves, and not to what's inside them:
// their brackets, commas, stars and numbers.
pub fn signs_of(levels: [Level]) -> List<Source> {
  var signs = List<Source>()
  for level in levels {
    var from = level.node.source.from
    for child in level.node.children() {
      signs.push(Source { from, to: child.source.from })
      from = child.source.to
    }

    signs.push(Source { from, to: level.node.source.to })
  }

  signs
}
