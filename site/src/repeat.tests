import ./sketch { Note, Sketch, audible }

fn stated(text: Str) -> (Int?, Bool) {
  repeat = find_repeat(Pattern(text))
  (repeat.length.to_int(), repeat.is_shortest)
}

// An alternation of this many different sounds.
fn wheel(size: Int) -> Text { "<{List.filled_by(size, i => "n{i}").join(" ")}>" }

test "the length is the period when every choice sounds different" {
  expect stated("a b") == (1, true)
  expect stated("<a b> <c d e>") == (6, true)
  expect stated("<a <b c>>") == (4, true)
}

test "the length is shorter when the sounds come back before the brackets do" {
  expect stated("<a b a b>") == (2, true)
  expect stated("<a a> <b c d>") == (3, true)
  expect stated("<a b c d a b c d> <x y z x y z x y z>") == (12, true)
  expect stated("<a*2 [a a]>") == (1, true)
  expect stated("<a b>, <b a>") == (1, true)
  expect stated("<~ [~ ~]>") == (1, true)
  expect stated("<a b>(0,4)") == (1, true)
}

test "a different length, or a doubled sound, is a difference" {
  expect stated("<a [a ~]>") == (2, true)
  expect stated("<a [a, a]>") == (2, true)
}

test "a held piece, or a different full length, is a difference" {
  expect stated("a/3") == (3, true)
  expect stated("[bd sn hh]/2, cp*3") == (2, true)
  expect stated("bd <a b>/2") == (4, true)
  expect stated("a/1000/1000/1000") == (1_000_000_000, true)

  // Each of these cycles is filled by a hit, and only their full lengths differ.
  expect not are_alike(Pattern("<a/2 a/3>").root, Count(0), Count(1))
}

test "weights only lengthen the repeat in angle brackets" {
  expect stated("bd@3 [sn cp@2]") == (1, true)
  expect stated("<c@2 <e g>>") == (6, true)
  expect stated("<c@2 e>*2") == (3, true)
}

test "copies in an alternation lengthen the repeat, unless they sound alike" {
  expect stated("<a b>!2 c") == (2, true)
  expect stated("<<a b>!2 c>") == (6, true)
  expect stated("<a!2 b a!2 b>") == (3, true)
  expect stated("<<<a!2000 b>!2000 c>!2000 d>").0 == 8_012_006_001
}

test "a star's list lengthens the repeat, unless its numbers sound alike" {
  expect stated("hh*<2 4>") == (2, true) and stated("bd hh*<1 2 3>") == (3, true)
  expect stated("bd*<4!3 8>") == (4, true) and stated("bd*<1 2> hh*<1 2 3>") == (6, true)
  expect stated("hh*<2 2>") == (1, true) and stated("hh*<3>") == (1, true)
  expect stated("hh*<2 4 2 4>") == (2, true) and stated("~*<2 3>") == (1, true)
}

test "what's under a star's list has to come round with it" {
  expect stated("<a b>*<1 2>") == (4, true) and stated("<a b c>*<1 2>") == (2, true)
}

test "times are the same however their shares are counted" {
  expect stated("<[a@2 b@2] [a b]>") == (1, true)
  expect stated("<[a*2]@2 a>") == (1, true)
}

test "a slowed step whose parts are alike repeats sooner" {
  expect stated("a*4/2") == (1, true)
  expect stated("~/7 a") == (1, true)
  expect stated("<a*2/2 a>") == (1, true)
}

test "a length that's far too long to draw can still be the shortest" {
  text = [2, 3, 5, 7, 11, 13, 17, 19].map(wheel).join(" ")
  expect stated(text) == (9_699_690, true)
}

test "a difference that comes too late to find is never taken for a repeat" {
  late = "<a ".repeat(20) + "b" + ">".repeat(20)
  expect stated(late) == (1_048_576, false)
}

test "the model hears a repeat at the stated length, and at no shorter one" (seed: u64) {
  set_time_limit(2m)
  var model = Sketch(seed)
  repeat = find_repeat(Pattern(model.text))
  length = repeat.length.to_int() else panic("a sketch is small")
  var cycles = List<List<Note>>()
  for _ in 0..3 * length { cycles.push(audible(model.play_next_cycle())) }

  expect cycles[length..] == cycles[..2 * length]
  if repeat.is_shortest {
    for shift in 1..length { expect cycles[shift..] != cycles[..cycles.size - shift] }
  }
}

test "a length with huge prime factors is searched without a wait" {
  // These take 600,000,017 and 600,000,041 turns to go round, and both numbers are prime.
  many = "a@2000!2000 ".repeat(150)
  expect stated("<{many}b!17> <{many}c!41>") == (600_000_017 * 600_000_041, true)
}
