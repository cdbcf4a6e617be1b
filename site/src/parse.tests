import ./jumble { jumble }
import ./sketch { Sketch }
import ./star { Entry }

// Spells a tree out with a word for each kind of node.
fn outline(node: Node) -> Text {
  inner = match node.shape {
    :sequence(steps) | :alternation(steps) => List
      .filled_by(steps.nodes.size, i => outline(steps.nodes[i]) + signs(steps.portions[i]))
      .join(" ")
    else => node.children().map(outline).join(" ")
  }

  match node.shape {
    :sound(name) => name
    :rest => "rest"
    :sequence(_) => "sequence({inner})"
    :layers(_) => "layers({inner})"
    :alternation(_) => "alternation({inner})"
    :repeat(_, star) => "repeat({inner} {star.entries.map(spelled).join(" ")})"
    :slow(_, parts) => "slow({inner} {parts})"
    :spread(_, slots) => "spread({inner} {slots.map(s => if s { "x" } else { "." }).join("")})"
  }
}

fn signs(portion: Portion) -> Text {
  (if portion.weight > 1 { "@{portion.weight}" } else { "" })
    + (if portion.copies > 1 { "!{portion.copies}" } else { "" })
}

fn spelled(entry: Entry) -> Text {
  if entry.copies > 1 { "{entry.times}!{entry.copies}" } else { "{entry.times}" }
}

fn outline_of(text: Str) -> Text { outline(parse(text)) }

// Gives the text with the mistake marked, and then what's said about it.
fn complaint(text: Str) -> Text {
  _ = parse(text) catch mistake {
    Source { from, to } = mistake.source
    return "{text[..from]}«{text[from..to]}»{text[to..]} {mistake.problem.message()}"
  }

  "none"
}

fn sources(node: Node, text: Str) -> List<Text> {
  [Text(node.source.text_in(text))] + node.children().flat_map(child => sources(child, text))
}

test "each sign of the notation is read" {
  expect outline_of("bd") == "bd"
  expect outline_of("bd ~ sn") == "sequence(bd rest sn)"
  expect outline_of("a [b c]") == "sequence(a sequence(b c))"
  expect outline_of("<a <b c>>") == "alternation(a alternation(b c))"
  expect outline_of("a b, c") == "layers(sequence(a b) c)"
  expect outline_of("<a b, c d>") == "layers(alternation(a b) alternation(c d))"
  expect outline_of("[a b]*2 c") == "sequence(repeat(sequence(a b) 2) c)"
  expect outline_of("a(3,8)*2") == "repeat(spread(a x..x..x.) 2)"
  expect outline_of("a(3,8,2)") == "spread(a .x..x.x.)"
  expect outline_of("a/2*3(1,2) / 4") == "slow(spread(repeat(slow(a 2) 3) x.) 4)"
}

test "a weight is written with an @, with underscores, or with both" {
  for text in ["a@3 b", "a @ 3 b", "a _ _ b", "a __b", "a@2 _ b", "a@2_ b", "a@1__ b"] {
    expect outline_of(text) == "sequence(a@3 b)"
  }

  expect outline_of("[a b]_ ~_ c*2_ d(1,2)_")
    == "sequence(sequence(a b)@2 rest@2 repeat(c 2)@2 spread(d x.)@2)"
  expect outline_of("a@2000 _") == "sequence(a@2001)"
  expect outline_of("[a@2]") == "sequence(a@2)"
  expect outline_of("bd_ sn 2_") == "sequence(bd_ sn 2_)"
}

test "in angle brackets, a weight slows the choice" {
  expect outline_of("<a@3 b>") == "alternation(slow(a 3)@3 b)"
  expect outline_of("<a _, b>") == "layers(alternation(slow(a 2)@2) b)"
}

test "copies are written with a number that touches its sign, with plain signs, or with both" {
  for text in ["a!3 b", "a !3 b", "a!! b", "a ! !b", "a!2! b", "a!1 ! ! b", "a!\u{200b}3 b"] {
    expect outline_of(text) == "sequence(a!3 b)"
  }

  expect outline_of("0 ! 3") == "sequence(0!2 3)"
  expect outline_of("a*2@2_!2! [b]") == "sequence(repeat(a 2)@3!3 sequence(b))"
  expect outline_of("<a@2!2>") == "alternation(slow(a 2)@2!2)"
}

test "a star can have a list of numbers, wherever it can have one" {
  expect outline_of("hh*<2 4>") == "repeat(hh 2 4)" and outline_of("hh * < 3 >") == "repeat(hh 3)"
  expect outline_of("a/2*<1 2000>(1,2)*<3 4>") == "repeat(spread(repeat(slow(a 2) 1 2000) x.) 3 4)"
  expect outline_of("[a b]*<1 2>@2_!2 c") == "sequence(repeat(sequence(a b) 1 2)@3!2 c)"
  expect outline_of("<a*<1 2>>") == "alternation(repeat(a 1 2))"
  expect outline_of("a*2<3 4>") == "sequence(repeat(a 2) alternation(3 4))"
}

test "a list's number is copied as a choice is" {
  for list in ["4!3 8", "4 !3 8", "4!! 8", "4 ! ! 8", "4!2! 8"] {
    expect outline_of("bd*<{list}>") == "repeat(bd 4!3 8)"
  }
}

test "a bracket round one step is kept" {
  expect outline_of("<[a b]>") == "alternation(sequence(a b))"
  expect outline_of("[<a b>]") == "sequence(alternation(a b))"
  expect outline_of("[a*2]") == "sequence(repeat(a 2))"
}

test "spacing is free, and names can be in any alphabet" {
  expect outline_of(" [ a\u{a0}b ][c\td]\n") == "sequence(sequence(a b) sequence(c d))"
  expect outline_of("a * 2 b ( 1 , 2 )") == "sequence(repeat(a 2) spread(b x.))"
  expect outline_of("bd:3 f#4 808 größe") == "sequence(bd:3 f#4 808 größe)"
}

test "each node knows its own text" {
  text = " ü [a b, c]*2 "
  expect sources(parse(text), text)
    == ["ü [a b, c]*2", "ü", "[a b, c]*2", "[a b, c]", "a b", "a", "b", "c"]
}

test "a mistake in the brackets is pointed at" {
  expect complaint("a [b c") == "a «[»b c This [ is never closed. It needs a ]."
  expect complaint("a <") == "a «<» This < is never closed. It needs a >."
  expect complaint("a b] c") == "a b«]» c This ] doesn’t close anything that’s open."
  expect complaint("a []") == "a [«]» A step is missing here. For silence, write ~."
  expect complaint("a,") == "a,«» A step is missing here. For silence, write ~."
}

test "a closing bracket is pointed at if none of its kind is open" {
  cases = [
    ("[bd <sn cp>", ">", " hh]"), ("[hh*<2 4>", ">", " bd]"), ("<bd [sn cp]", "]", " hh>"),
    ("hh*<2 4", "]", ""), ("[", ">", " a]"), ("<a, ", "]", ""), ("", "]", " a"),
  ]

  for (before, sign, after) in cases {
    expect complaint("{before}{sign}{after}")
      == "{before}«{sign}»{after} This {sign} doesn’t close anything that’s open."
  }
}

test "a bracket that's still open when one round it closes is pointed at" {
  expect complaint("[bd <sn cp] hh") == "[bd «<»sn cp] hh This < needs a > before the ]."
  expect complaint("<a [b [c] d> e]") == "<a «[»b [c] d> e] This [ needs a ] before the >."
  expect complaint("[hh*<2 4] a") == "[hh*«<»2 4] a This < needs a > before the ]."
  expect complaint("[a <]") == "[a «<»] This < needs a > before the ]."
  expect complaint("[bd sn") == "«[»bd sn This [ is never closed. It needs a ]."
}

test "inside brackets, the first thing that's wrong is pointed at" {
  expect complaint("[bd(3,8] sn").starts_with("[bd«(3,8»] sn A spread needs whole numbers")
  expect complaint("[a*] b").starts_with("[a«*»] b A star needs a whole number")
  expect complaint("<a!]") == "<a!«]» This ] doesn’t close anything that’s open."
  expect complaint("[a*<2 4") == "[a*«<»2 4 This < is never closed. It needs a >."
  expect complaint("[a, ") == "[a, «» A step is missing here. For silence, write ~."
  expect complaint("<[bd <sn cp>> hh] rim>")
    == "<«[»bd <sn cp>> hh] rim> This [ needs a ] before the >."
}

test "a mistake in a number is pointed at" {
  for suffix in ["*", "*0", "*2.5", "*-1", "*2b"] {
    expect complaint("a{suffix}")
      == "a«{suffix}» A star needs a whole number from 1 up, as in hh*4."
  }

  for suffix in ["(", "(3)", "(3,8", "(0,0)", "(3,x", "(1,2,3,4)"] {
    expect complaint("a{suffix}").starts_with("a«{suffix}» A spread needs whole numbers")
  }

  expect complaint("a(9,8)") == "a«(9,8)» 9 hits don’t fit in 8 slots."
  expect complaint("*2") == "«*»2 This * needs a sound or a bracket before it."
  expect complaint("a*2000") == "none"
  expect complaint("a*2001") == "a*«2001» This number is too large to draw. The most is 2,000."
  expect complaint("a*{"9".repeat(30)}").ends_with("The most is 2,000.")
}

test "anything else in a star's list is pointed at, with what's allowed" {
  allowed = "A star’s list needs whole numbers from 1 to 2,000, and nothing else but ! to copy one, as in hh*<4!3 8>."
  cases = [
    ("", ">", ""), ("2 ", "0", ">"), ("2 ", "2001", ">"), ("2 ", "1.5", ">"), ("2 ", "-1", ">"),
    ("2 ", "~", ">"), ("2 ", "bd", ">"), ("2", ",", " 4>"), ("2", "@", "3 4>"), ("2 ", "_", " 4>"),
    ("", "2_", " 4>"), ("2 ", "<", "3 4>>"), ("", "[", "3 4]>"), ("2", "*", "2>"), ("2", "/", "2>"),
    ("2", "(", "3,8)>"), ("", "!", "2>"), ("2!2", "!", "3>"), ("", "99999999999999999999", ">"),
  ]

  for (before, fault, after) in cases {
    expect complaint("hh*<{before}{fault}{after}") == "hh*<{before}«{fault}»{after} {allowed}"
  }

  expect complaint("hh*<2!0>").starts_with("hh*<2«!0»> An exclamation mark needs a whole number")
  expect complaint("hh*<2!2001>").starts_with("hh*<2!«2001»> This number is too large")
  expect complaint("hh*<2!<3>>").starts_with("hh*<2«!»<3>> Brackets can’t be the number of copies.")
}

test "a star's list has to be closed, and no other brackets stand for a number" {
  for rest in ["", "2 4"] {
    expect complaint("hh*<{rest}") == "hh*«<»{rest} This < is never closed. It needs a >."
  }

  expect complaint("hh*[2 4]").starts_with("hh«*»[2 4] A star needs a whole number")
  expect complaint("bd(<3 5>,8)").starts_with("bd«(»<3 5>,8) A spread needs whole numbers")
}

test "a bracket can't stand for a sample's number or a chord's name" {
  advice = "Brackets can’t be part of a name. Write each name in full, as in <bd:0 bd:3> or <c'maj c'min>. If the bracket is the next step, put a space before it."
  expect complaint("bd:<0 3> sn") == "«bd:<»0 3> sn {advice}"
  expect complaint("bd:[1 2] sn") == "«bd:[»1 2] sn {advice}"
  expect complaint("c'<maj min> e") == "«c'<»maj min> e {advice}"
  expect complaint("bd*4, hh:<0 1>*8") == "bd*4, «hh:<»0 1>*8 {advice}"
  expect complaint("bd:\u{200b}<0 3>") == "«bd:\u{200b}<»0 3> {advice}"
}

test "a bracket is the next step after a space, or after any other name" {
  expect outline_of("<bd:0 bd:3> <c'maj c'min>")
    == "sequence(alternation(bd:0 bd:3) alternation(c'maj c'min))"
  expect outline_of("bd: <0 3> sn") == "sequence(bd: alternation(0 3) sn)"
  expect outline_of("c' e' bd[sn cp]") == "sequence(c' e' bd sequence(sn cp))"
  expect outline_of("[bd:]<c'>") == "sequence(sequence(bd:) alternation(c'))"
}

test "a slash needs a step before it, and a whole number up to 2,000 after it" {
  for suffix in ["/", "/0", "/1.5", "/-1"] {
    expect complaint("bd{suffix}")
      .starts_with("bd«{suffix}» A slash needs a whole number from 1 up")
  }

  expect complaint("bd/<1 2>").starts_with("bd«/»<1 2> A slash needs a whole number")
  expect complaint("bd/2001") == "bd/«2001» This number is too large to draw. The most is 2,000."
  expect complaint("[/2]") == "[«/»2] This / needs a sound or a bracket before it."
}

test "a mistake in a weight is pointed at" {
  for suffix in ["@", "@0", "@1.5", "@-1", "@1_000"] {
    expect complaint("bd{suffix}")
      == "bd«{suffix}» A weight needs a whole number from 1 up, as in bd@3."
  }

  expect complaint("bd@<1 2>").starts_with("bd«@»<1 2> A weight needs a whole number")
  expect complaint("bd@2001_") == "bd@«2001»_ This number is too large to draw. The most is 2,000."
  expect complaint("_ bd") == "«_» bd This _ needs a sound or a bracket before it."
  expect complaint("a, @2") == "a, «@»2 This @ needs a sound or a bracket before it."
}

test "a mistake in the copies is pointed at" {
  for suffix in ["!0", "!1.5", "!-1", "!.5", "!2b"] {
    expect complaint("bd{suffix}")
      == "bd«{suffix}» An exclamation mark needs a whole number from 1 up, as in bd!3."
  }

  expect complaint("bd!<1 2>").starts_with("bd«!»<1 2> Brackets can’t be the number of copies.")
  expect complaint("bd!![1 2]").starts_with("bd!«!»[1 2] Brackets can’t be the number of copies.")
  expect complaint("bd!2001") == "bd!«2001» This number is too large to draw. The most is 2,000."
  expect complaint("<! bd>") == "<«!» bd> This ! needs a sound or a bracket before it."
}

test "a sign that's out of order is pointed at" {
  cases = [
    ("bd@2", "*", "3"),
    ("bd@2", "@", "3"),
    ("bd@1 ", "/", "3"),
    ("bd _", "(", "3,8)"),
    ("bd _ ", "@", "2"),
    ("bd!2", "@", "3"),
    ("bd!2", "_", ""),
    ("bd!2", "!", "3"),
    ("bd! ", "!", "2"),
    ("bd!", "*", "2"),
  ]

  for (before, sign, after) in cases {
    expect complaint("{before}{sign}{after}")
      .starts_with("{before}«{sign}»{after} This {sign} is out of order.")
  }
}

test "signs from other notations are refused, and never taken for sounds" {
  for sign in ["?", ".", "-", "|", "\{", "🥁"] {
    expect complaint("a {sign} b") == "a «{sign}» b {sign} isn’t part of this notation."
  }

  expect complaint(`s "bd"`) == `s «"»bd" Paste only what’s between the quotes.`
}

expect parse(" \n") fails Mistake { problem: :blank, .. }
expect parse("\u{200b}") fails Mistake { problem: :blank, .. }
expect parse("[".repeat(500) + "a") fails Mistake { problem: :too_deep, .. }

test "any jumble of signs is either read or refused" (picks: List<u8>) {
  signs = [
    "a", "ü", "~", " ", "[", "]", "<", ">", ",", "*", "/", "@", "_", "!", "(", ")", "2", "0",
    "(2,3)", "*<", "*<2 3>",
  ]
  text = jumble(signs, picks)
  expect not complaint(text).is_empty()
}

test "the invisible characters that chat programs add between steps make no difference" {
  expect outline_of("bd \u{fe0f} sn") == "sequence(bd sn)"
  expect outline_of("\u{200e}bd*2,\u{200b} hh") == "layers(repeat(bd 2) hh)"
  expect outline_of("bd _\u{200b}_\u{200b}sn") == "sequence(bd@3 sn)"
}

test "a word with an invisible character in it is pointed at" {
  expect complaint("a bd\u{200b}sn b")
    == "a «bd\u{200b}sn» b This has an invisible character in it. Type it again."
}

fn outline_if_read(text: Str) -> Text? {
  outline_of(text) catch Mistake(_) { return none }
}

test "what can't be seen never changes a rhythm, and is only refused inside a word" (
  seed: u64,
  place: u16,
) {
  text = Sketch(seed).text.replace("a", "bd:12")
  at = Int(place) % (text.size + 1)
  (before, after) = (text[..at], text[at..])
  is_in_word =
    0 < at < text.size and text.bytes[at - 1..=at].all(byte => "bcd:0123456789".has(byte))
  for unseen in "\u{7}\u{ad}\u{200b}\u{200d}\u{200e}\u{2060}\u{3164}\u{fe0f}\u{feff}".chars {
    expect outline_if_read("{before}{unseen}{unseen}{after}")
      == if is_in_word { none } else { outline_of(text) }
  }
}

// A generated line whose names are samples and chords.
fn with_long_names(seed: u64) -> Text {
  Sketch(seed).text.replace("b", "bd:12").replace("c", "c'7").replace("a", "f#:0")
}

test "brackets round any number are refused, unless they make a star's list" (seed: u64) {
  text = with_long_names(seed)
  digits = ascii_set("0123456789")
  for from in 1..text.size {
    if not digits.has(text[from]) or digits.has(text[from - 1]) { continue }
    to = text.bytes.skip(from, digits)
    for bracket in Bracket.all {
      changed = "{text[..from]}{bracket.opener}{text[from..to]}{bracket.closer}{text[to..]}"
      is_list = bracket == :angle and text[from - 1] == '*'
      expect outline_if_read(changed) == if is_list { outline_of(text) } else { none }
    }
  }
}

test "a space between a name and a bracket only matters if the name looks unfinished" (
  seed: u64,
  picks: List<u8>,
) {
  signs = ["a", "ü", "3", ":", "'", "#", ".", "-", "_"]
  name = "n" + jumble(signs, picks)
  is_unfinished = name.ends_with(":") or name.ends_with("'")
  for bracket in Bracket.all {
    step = "{bracket.opener}{Sketch(seed).text}{bracket.closer}"
    spaced = outline_of("{name} {step}")
    expect spaced == "sequence({name} {outline_of(step)})"
    expect outline_if_read("{name}{step}") == if is_unfinished { none } else { spaced }
  }
}

test "a closing bracket of the wrong kind gets the same rule, wherever it's put" (seed: u64) {
  text = Sketch(seed).text
  var open = List<Int>(), is_in_spread = false
  for at in 0..=text.size {
    (before, after) = (text[..at], text[at..])
    is_between_steps = at == 0 or "[]<>, ".has(text[at - 1]) or after.starts_with(" ")
    for (opener, closer) in [("[", "]"), ("<", ">")] {
      is_matched = open.last() is some(from) and text[from..].starts_with(opener)
      if is_matched or is_in_spread or not is_between_steps { continue }
      said = complaint("{before}{closer}{after}")
      if open.any(from => text[from..].starts_with(opener)) {
        from = open[open.size - 1]
        (inner, needed) = if opener == "[" { ("<", ">") } else { ("[", "]") }
        expect said
          == "{before[..from]}«{inner}»{before[from + 1..]}{closer}{after} This {inner} needs a {needed} before the {closer}."
      } else {
        expect said == "{before}«{closer}»{after} This {closer} doesn’t close anything that’s open."
      }
    }

    match after.bytes.first() {
      some('[' | '<') => open.push(at)
      some(']' | '>') => _ = open.pop()
      some('(') => is_in_spread = true
      some(')') => is_in_spread = false
      else => {}
    }
  }
}

test "a bracket is only said to be never closed if closing it would help" (picks: List<u8>) {
  signs = ["a ", "a ", "[", "]", "<", ">", ",", "a*<2 "]
  text = jumble(signs, picks)
  _ = parse(text) catch mistake {
    if mistake.problem is :unclosed(_, closer) {
      expect complaint(text + closer) != complaint(text).replace(" This ", "{closer} This ")
    }
  }
}
