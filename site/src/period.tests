import ./parse { parse }

fn period_of(text: Str) -> Int? { period(parse(text)).to_int() }

expect period_of("a [b c]*3 d(3,8)") == 1
expect period_of("<a b c d>, <a b c d e f>") == 12
expect period_of("<a <b c>>") == 4
expect period_of("<<a b> <c d e>>") == 12
expect period_of("<a b c d e f>*4") == 3
expect period_of("<<a b>*2 c>") == 2
expect period_of("<a b c>(3,8)") == 3

test "a period can be too long for an Int" {
  nested = "<a b c ".repeat(40) + "d" + ">".repeat(40)
  var expected = Count(1)
  for _ in 0..40 { expected = expected.times(4) }
  expect period(parse(nested)) == expected and expected.to_int() is none
}
