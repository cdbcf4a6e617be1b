fn ruler_of(text: Str) -> Text { Score(Pattern(text)).ruler().map(mark => "{mark}").join(" ") }

expect ruler_of("a b c") == "0 1/3 2/3 1"
expect ruler_of("<a b>, c*10") == "0 1/5 2/5 3/5 4/5 1"
expect ruler_of("a@3 b@2") == "0 1/5 2/5 3/5 4/5 1"
expect ruler_of("a") == "0 1/4 1/2 3/4 1"
expect ruler_of("a*<2 6 3>") == "0 1/6 1/3 1/2 2/3 5/6 1"
expect ruler_of("a*13") == "0 1"

test "the ruler passes over a slowed division, and is in quarters if that leaves none" {
  for text in ["[c e g]/3, bd*4", "[c e g]/3", "c*3/2", "<[c e g]@2 d>"] {
    expect ruler_of(text) == "0 1/4 1/2 3/4 1"
  }

  expect ruler_of("[c e g]/3, bd*5") == "0 1/5 2/5 3/5 4/5 1"
}

test "the ruler still follows a division that isn't itself slowed" {
  for text in ["c e g, bd*4", "[c e g]/1, bd*4", "c/2 e g", "[c e]/2*3"] {
    expect ruler_of(text) == "0 1/3 2/3 1"
  }
}

test "a page stops at the end of the repeat" {
  score = Score(Pattern("<a b c d> <a b c d e>"))
  expect score.page(Count(0)).size == 16
  expect score.page(Count(16)).map(row => row.cycle.ordinal()) == ["17", "18", "19", "20"]
}

test "a busy pattern has fewer rows on a page, but always one" {
  expect Score(Pattern("a*400")).rows_per_page() == 4
  expect Score(Pattern("a*2000")).rows_per_page() == 1
}

test "a page that starts at or past the end of the repeat has no rows" {
  score = Score(Pattern("<a b c>"))
  expect score.page(Count(3)).is_empty() and score.page(Count(Int.max_value()).times(9)).is_empty()
}

test "a cycle that's too far off for an Int is wrapped exactly" {
  score = Score(Pattern("<a b c d e> <t u v w x y z>"))
  expect score.wrapped(Count(Int.max_value()).times(35).plus(19)) == Count(19)
  expect score.page_start(Count(19)) == Count(16)
}
