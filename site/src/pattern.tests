import ./count { Count }
import ./sketch { Sketch }
import ./unfold { unfold }

// Halves the last step again and again.
fn halved(times: Int) -> Text { "[a ".repeat(times) + "b" + "]".repeat(times) }

test "a cycle can have 2,000 steps, counting rests and layers" {
  expect Pattern("[a ~]*1000").most_pieces == 2_000
  expect Pattern("<a*2000 b*2000>").most_pieces == 2_000
  expect Pattern("[a b](3,8)").most_pieces == 11
  expect Pattern("[a ~]*1000, b") fails Mistake { problem: :too_busy(2_000), .. }
  expect Pattern("x a*2000*2000*2000*2000*2000*2000*2000") fails Mistake {
    source: Source { from: 2, to: 13 },
    ..,
  }
}

test "steps are exact down to a billionth of a cycle, and refused below that" {
  finest = unfold(Pattern("a(1,1000)(1,1000)(1,1,0)").root, Count(0))[0]
  expect "{finest.span.length()}" == "1/1000000"
  expect "{unfold(Pattern(halved(29)).root, Count(0))[29].span.start()}" == "536870911/536870912"
  expect Pattern(halved(30)) fails Mistake { problem: :too_fine, .. }
}

test "a step is too fine in whichever choice or layer it's hidden" {
  expect Pattern("<a {halved(30)} b>") fails Mistake { problem: :too_fine, .. }
  expect Pattern("a, {halved(30)}, b") fails Mistake { problem: :too_fine, .. }
  expect Pattern("<a {halved(29)}>*2") fails Mistake { problem: :too_fine, .. }
}

test "copies count as steps in a sequence, where they all play in one cycle" {
  expect Pattern("a!2000").most_pieces == 2_000 and Pattern("<a!2000 b>").most_pieces == 1
  expect Pattern("a!2000 b") fails Mistake { problem: :too_busy(2_000), .. }
  expect Pattern("[[[[a!2000]!2000]!2000]!2000]") fails Mistake { problem: :too_busy(2_000), .. }
  expect Pattern("[a b@2000]@2000!500") fails Mistake { problem: :too_many_shares, .. }
}

test "a star counts at its largest number" {
  expect Pattern("hh*<1 2000>").most_pieces == 2_000 and Pattern("a*<3!2000 2>").most_pieces == 3
  expect Pattern("hh*<1 2000> bd") fails Mistake { problem: :too_busy(2_000), .. }
  expect Pattern("{halved(28)}*<1 3 2>") succeeds
  expect Pattern("{halved(28)}*<4>") fails Mistake { problem: :too_fine, .. }

  // The finest steps only ever get the 1 here, so none is really under a billionth.
  expect Pattern("<{halved(28)} a!4>*<1 4>") fails Mistake { problem: :too_many_shares, .. }
}

test "divisions are counted in shares, and a choice's weight is a slowing" {
  expect Pattern("[[a@999 b]@999 c]@999 d") succeeds
  expect Pattern("[[a@1999 b]@1999 c]@1999 d") fails Mistake { problem: :too_many_shares, .. }
  expect Pattern("<<<a@1000 b>@1000 c>@1000 d>*2000") succeeds
  expect Pattern("<<<a@1000 b>@1000 c>@1001 d>") fails Mistake { problem: :too_slow, .. }
}

test "the finest and slowest step is still exact" {
  root = Pattern("[[[a@999 b]@999 c]@999 d]/1000/1000/1000").root
  [piece] = unfold(root, Count(997_002_998)) else panic("one sound fills the cycle")
  expect piece.is_held() and "{piece.span.full_length()}" == "997002999"
  expect unfold(root, Count(997_002_999)).map(next => next.label()) == ["b"]
}

test "the slowings along one nesting can multiply to a billion" {
  expect Pattern("a/1000/1000/1000 b/1000/1000/1000") succeeds
  expect Pattern("a/1000/1000/1001") fails Mistake { problem: :too_slow, .. }
  expect Pattern("<a [b, c/1000*2/1000]>/1001") fails Mistake { problem: :too_slow, .. }
}

test "whatever is slowed must itself be within the limits" {
  expect Pattern("[a*2000 b]/2") fails Mistake { problem: :too_busy(2_000), .. }
  expect Pattern("{halved(30)}/2") fails Mistake { problem: :too_fine, .. }
}

test "spreads of spreads multiply their steps, so a short line of them can be too busy" {
  line = "b(2,2)(2,33)(2,23)(2,23)(2,23)(2,2)(2,3)(2,3)(2,33)(2,3)"
  expect Pattern(line) fails Mistake { problem: :too_busy(2_000), .. }
}

test "text that's very long or very deep is refused" {
  expect Pattern("a".repeat(4_000)) succeeds
  expect Pattern("a".repeat(4_001)) fails Mistake { problem: :too_long, .. }
  expect Pattern("a" + "*1".repeat(1_900)) fails Mistake { problem: :too_deep, .. }
}

fn refusal(text: Str) -> Text {
  _ = Pattern(text) catch mistake { return mistake.problem.message() }
  "none"
}

test "a refusal says which limit was passed" {
  expect refusal("a*2000 b") == "This could put more than 2,000 steps in one cycle."
  expect refusal(halved(30)) == "This makes steps that are shorter than a billionth of a cycle."
  expect refusal("[[a@1999 b]@1999 c]@1999 d")
    == "This is too fine. Its divisions, counted in shares, multiply to over a billion."
  expect refusal("a/2000/2000/2000") == "This is too slow. Its slowings multiply to over a billion."
}

test "no cycle has more pieces than its pattern says" (seed: u64, cycle: u16) {
  pattern = Pattern(Sketch(seed).text)
  expect unfold(pattern.root, Count(cycle)).size <= pattern.most_pieces
}
