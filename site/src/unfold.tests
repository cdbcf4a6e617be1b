import ./pattern { Pattern }
import ./sketch { Sketch }
import ./ticks { as_note }

// Gives each piece as its name, its start and its length.
fn timed(text: Str) -> List<Text> {
  unfold(Pattern(text).root, Count(0))
    .map(piece => "{piece.name else "~"} {piece.span.start()} {piece.span.length()}")
}

// Gives the names in each of the first cycles, with a bar between the cycles.
fn names(text: Str, cycles: Int) -> Text {
  root = Pattern(text).root
  List
    .filled_by(cycles, cycle => unfold(root, Count(cycle)).map(p => p.name else "~").join(" "))
    .join(" | ")
}

// Gives each piece of a cycle in full, with a dash before one that's held.
fn cut(text: Str, cycle: Int) -> List<Text> {
  unfold(Pattern(text).root, Count(cycle)).map(piece => {
    name = "{if piece.is_held() { "-" } else { "" }}{piece.name else "~"}"
    "{name} {piece.span.start()} {piece.span.length()} of {piece.span.full_length()}"
  })
}

test "steps and rests share their parent evenly" {
  expect timed("a ~ b") == ["a 0 1/3", "~ 1/3 1/3", "b 2/3 1/3"]
  expect timed("a [b [c ~ d]]")
    == ["a 0 1/2", "b 1/2 1/4", "c 3/4 1/12", "~ 5/6 1/12", "d 11/12 1/12"]
  expect timed("a*3 b") == ["a 0 1/6", "a 1/6 1/6", "a 1/3 1/6", "b 1/2 1/2"]
  expect timed("a b(2,3)") == ["a 0 1/2", "b 1/2 1/6", "b 2/3 1/6", "~ 5/6 1/6"]
}

test "steps share their parent by their weights" {
  for text in ["bd@3 [sn cp@2]", "bd _ _ [sn cp _]"] {
    expect timed(text) == ["bd 0 3/4", "sn 3/4 1/12", "cp 5/6 1/6"]
  }

  expect timed("bd_ sn") == ["bd_ 0 1/2", "sn 1/2 1/2"]
  expect timed("[a@1999 b]@1999 c")[0] == "a 0 3996001/4000000"
}

test "a weighted choice plays its parts on turns in a row, and then moves on" {
  expect List.filled_by(7, cycle => cut("<c@2 <e g>>", cycle).join("")) == [
    "c 0 1 of 2", "-c 0 1 of 2", "e 0 1 of 1", "c 0 1 of 2", "-c 0 1 of 2", "g 0 1 of 1",
    "c 0 1 of 2",
  ]
  expect cut("<c@2 e>*2", 0) == ["c 0 1/2 of 1", "-c 1/2 1/2 of 1"]
  expect cut("<c@2 e>*2", 1) == ["e 0 1/2 of 1/2", "c 1/2 1/2 of 1"]
  expect cut("<c@2 e>*2", 2) == ["-c 0 1/2 of 1", "e 1/2 1/2 of 1/2"]
  expect names("<[a <b c>]@2 d>", 6) == "a | b | d | a | c | d"
}

test "a copy is the step written out again, with its weight" {
  expect timed("0 ! 3") == ["0 0 1/3", "0 1/3 1/3", "3 2/3 1/3"]
  expect timed("bd@2!2 sn") == ["bd 0 2/5", "bd 2/5 2/5", "sn 4/5 1/5"]
  expect List.filled_by(5, cycle => cut("<a@2!2 b>", cycle).join(""))
    == ["a 0 1 of 2", "-a 0 1 of 2", "a 0 1 of 2", "-a 0 1 of 2", "b 0 1 of 1"]
}

test "each copy counts its own turns" {
  expect timed("<a b>!2 c") == ["a 0 1/3", "a 1/3 1/3", "c 2/3 1/3"]
  expect names("<a b>!2 c", 3) == "a a c | b b c | a a c"
  expect names("<<a b>!2 c>", 7) == "a | a | c | b | b | c | a"
}

test "copies of copies are never written out" {
  root = Pattern("<<<a!2000 b>!2000 c>!2000 d>").root
  expect [1, 2_001, 4_002_001, 8_008_002_001].map(
    cycle => unfold(root, Count(cycle - 1))[0].label()
  ) == ["a", "d", "c", "b"]
}

test "under a star, brackets on turns too long for an Int play as they do one turn at a time" {
  nest = "<".repeat(9) + "<a b c>/2" + "!1999 d>".repeat(9)
  far = Count(Int.max_value()).times(Int.max_value())
  (starred, single) = (Pattern("{nest}*2000").root, Pattern(nest).root)
  together = unfold(starred, far).map(piece => piece.label())
  expect together == List.filled_by(2_000, i => unfold(single, far.times(2_000).plus(i))[0].label())
  expect together.has("d") and not together.all(label => label == "d")
}

test "each layer has the whole of its parent" {
  expect timed("a [b c, d]") == ["a 0 1/2", "b 1/2 1/4", "c 3/4 1/4", "d 1/2 1/2"]
}

test "a nested alternation advances only when it's chosen" {
  expect names("<a <b c>>", 5) == "a | b | a | c | a"
  expect names("<a [x <b c>]>", 4) == "a | x b | a | x c"
  expect names("<a <b <c d>>>", 8) == "a | b | a | c | a | b | a | d"
}

test "an alternation advances at each repeat of a star, but not at each hit of a spread" {
  expect names("<a b c>*2", 3) == "a b | c a | b c"
  expect names("<a b>(2,3)", 2) == "a a ~ | b b ~"
}

test "a star takes its next number each time, and plays that many times in its own space" {
  expect cut("hh*<2 4>", 0) == ["hh 0 1/2 of 1/2", "hh 1/2 1/2 of 1/2"]
  expect cut("hh*<2 4>", 1) == ["0", "1/4", "1/2", "3/4"].map(start => "hh {start} 1/4 of 1/4")
  expect [0, 1, 2].map(cycle => cut("bd hh*<1 2 3>", cycle).join(", ")) == [
    "bd 0 1/2 of 1/2, hh 1/2 1/2 of 1/2",
    "bd 0 1/2 of 1/2, hh 1/2 1/4 of 1/4, hh 3/4 1/4 of 1/4",
    "bd 0 1/2 of 1/2, hh 1/2 1/6 of 1/6, hh 2/3 1/6 of 1/6, hh 5/6 1/6 of 1/6",
  ]
  for cycle, times in [4, 4, 4, 8, 4] { expect cut("bd*<4!3 8>", cycle) == cut("bd*{times}", 0) }
}

test "a star's list moves on only when its place comes up" {
  expect names("<a*<1 2> b>", 5) == "a | b | a a | b | a"
  expect names("<a*<1 2>!2>", 4) == "a | a | a a | a a"
  expect names("a*<2 4>/2", 4) == "a | a | a a | a a"
  expect timed("a*<1 2>*2") == ["a 0 1/2", "a 1/2 1/4", "a 3/4 1/4"]
}

test "what's under a star's list moves on once for each repeat" {
  expect names("<a b c d>*<1 2>", 6) == "a | b c | d | a b | c | d a"
  expect names("[a b]/2*<1!2 3>", 4) == "a | b | a b a | b"
}

test "under a star's list, each part of a slowed step is stretched to fill its own repeat" {
  expect cut("a/2*<1 4>", 0) == ["a 0 1 of 2"]
  expect cut("a/2*<1 4>", 1)[..2] == ["-a 0 1/4 of 1/2", "a 1/4 1/4 of 1/2"]
}

test "the hits of a spread share one of a star's numbers" {
  [first, second] = [0, 1].map(
    cycle => cut("bd*<1 2>(3,8)", cycle).filter(piece => piece.contains("bd"))
  ) else panic("there are two")
  expect first == ["0", "3/8", "3/4"].map(start => "bd {start} 1/8 of 1/8")
  expect second
    == ["0", "1/16", "3/8", "7/16", "3/4", "13/16"].map(start => "bd {start} 1/16 of 1/16")
}

test "a slowed step plays its next part each time, and a sound that crosses a part's edge is held" {
  expect cut("[bd sn hh]/2", 0) == ["bd 0 2/3 of 2/3", "sn 2/3 1/3 of 2/3"]
  expect cut("[bd sn hh]/2", 1) == ["-sn 0 1/3 of 2/3", "hh 1/3 2/3 of 2/3"]
  expect [0, 1, 2, 3, 4].map(cycle => cut("bd <a b>/2", cycle)[1])
    == ["a 1/2 1/2 of 1", "-a 1/2 1/2 of 1", "b 1/2 1/2 of 1", "-b 1/2 1/2 of 1", "a 1/2 1/2 of 1"]
}

test "a slowed spread holds nothing if its slots meet the edge" {
  expect cut("bd(3,8)/2", 0).filter(piece => piece.contains("bd"))
    == ["bd 0 1/4 of 1/4", "bd 3/4 1/4 of 1/4"]
  expect cut("bd(3,8)/2", 1).filter(piece => piece.contains("bd")) == ["bd 1/2 1/4 of 1/4"]
}

test "pieces aren't joined within a row, and a rest is simply cut" {
  expect cut("a/2*2", 0) == ["a 0 1/2 of 1", "-a 1/2 1/2 of 1"]
  expect cut("a*2/2", 1) == ["a 0 1 of 1"]
  expect cut("~/2", 1) == ["~ 0 1 of 2"]
}

test "the hits of a spread share one part" {
  expect cut("a/2(2,2)", 1) == ["-a 0 1/2 of 1", "-a 1/2 1/2 of 1"]
}

test "the slowest sound ends in one held piece" {
  expect cut("a/1000/1000/1000", 999_999_999) == ["-a 0 1 of 1000000000"]
}

test "a cycle that's too far off for an Int is still exact" {
  far = Count(Int.max_value()).times(3)
  expect unfold(Pattern("<a b c>").root, far.plus(2))[0].name == "c"

  // Each lap has six repeats, and the number of laps leaves 2 when it's divided by 5.
  expect unfold(Pattern("<a b c d e>*<1 2 3>").root, far.plus(1)).map(p => p.label()) == ["d", "e"]
}

test "unfolding agrees with a model that plays the cycles in order" (seed: u64) {
  var model = Sketch(seed)
  root = Pattern(model.text).root
  for cycle in 0..24 {
    expect unfold(root, Count(cycle)).map(as_note) == model.play_next_cycle()
  }
}
