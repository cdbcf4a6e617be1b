import ./count { Count }
import ./pattern { Pattern }
import ./unfold { unfold }

fn met(text: Str) -> List<Text> {
  meetings(unfold(Pattern(text).root, Count(0)))
    .map((instant, hits) => "{instant} {hits.map(hit => hit.name else "~").join("+")}")
}

expect met("a b c d") == []
expect met("a*4, b*6") == ["0 a+b", "1/2 a+b"]
expect met("a*2, b*4, ~ c") == ["0 a+b", "1/2 a+b+c"]
expect met("x [a, a]") == ["1/2 a+a"]

test "a rest, or a hit that's only still sounding, meets nothing" {
  expect met("a ~, ~ b") == []
  expect met("a, ~ b") == []
}

test "a held piece meets nothing" { expect met("a/2*2, b*2") == ["0 a+b"] }

test "starts that are less than a millionth apart don't meet" {
  // These start at 1/1000 and at 1/1001.
  expect met("a(1,1000,999), b(1,13,12)(1,77)") == []
}
