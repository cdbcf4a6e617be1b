import ./jumble { jumble }
import ./node { Node }
import ./pattern { Pattern }

expect tokens("[bd:2 ü]*12🥁").map(token => token.text)
  == ["[", "bd:2", " ", "ü", "]", "*", "12", "🥁"]

expect tokens("a*2_ 2_").map(token => token.text) == ["a", "*", "2", "_", " ", "2_"]

expect tokens("a! 2_").map(token => token.text) == ["a", "!", " ", "2_"]

test "the tokens spell the text, so the colors line up with what was typed" (text: Text) {
  expect tokens(text).map(token => token.text).join("") == text
}

// The places that the editor may be asked to light up: the mistake, or else any of the nodes.
fn places(text: Str) -> List<Source> {
  pattern = Pattern(text) catch mistake { return [mistake.source] }
  sources(pattern.root)
}

fn sources(node: Node) -> List<Source> { [node.source] + node.children().flat_map(sources) }

test "whatever the reader points at is made of whole tokens, so it can be lit up" (
  picks: List<u8>,
) {
  signs =
    "a ü 2 ~ [ ] < > , * *< *<2 ( ) (2,3) : # . - _ ' / @ ! 🥁 \u{fe0f}".split(' ').list() + [" "]
  text = jumble(signs, picks)
  for place in places(text) {
    lit = tokens(text).filter(token => place.encloses(token.source))
    expect lit.map(token => token.text).join("") == place.text_in(text)
  }
}

test "a broken word after a sign and an underscore can be lit up" {
  text = "/_a\u{fe0f}a"
  expect places(text) == [Source { from: 2, to: text.size }]
  expect tokens(text).map(token => token.text) == ["/", "_", "a", "\u{fe0f}", "a"]
}
