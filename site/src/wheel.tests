import ./parse { parse }
import ./period { period }
import ./sketch { Sketch }

fn listed(text: Str) -> List<Text> {
  wheels(parse(text)).map(wheel => "{wheel.source.text_in(text)} {wheel.cycles.with_commas()}")
}

expect listed("a <b> c*3") == []
expect listed("<a <b c d>>") == ["<a <b c d>> 2", "<b c d> 6"]
expect listed("<a b c d <e f>>") == ["<a b c d <e f>> 5", "<e f> 10"]
expect listed("<a b, c d e>") == ["a b 2", "c d e 3"]
expect listed("<a b c d>*6, <e f>*2") == ["<a b c d> 2", "<e f> 1"]
expect listed("<a b>/2 c/1") == ["<a b>/2 2", "<a b> 4"]
expect listed("<a b/3>, c/6*4") == ["<a b/3> 2", "b/3 6", "c/6 3"]
expect listed("<c@2 <e g>>") == ["<c@2 <e g>> 3", "c@2 3", "<e g> 6"]
expect listed("<<a b>@3 c>") == ["<<a b>@3 c> 4", "<a b>@3 4", "<a b> 8"]
expect listed("a*<4!3 8> b*<3>") == ["<4!3 8> 4"]
expect listed("<a*<1 2 3> b>, c*<1 2>*2") == ["<a*<1 2 3> b> 2", "<1 2 3> 6", "<1 2> 1"]
expect listed("<a b>*<1 2>") == ["<1 2> 2", "<a b> 4"]

test "the period is when all the wheels first line up" (seed: u64) {
  root = parse(Sketch(seed).text)
  var together = Count(1)
  for wheel in wheels(root) { together = together.common_multiple(wheel.cycles) }
  expect together == period(root)
}
