import test_tabs { css }
import ./page_helpers { go_to, in_cycle, marked, open_with }

with test_tabs

test "clicking a hit gives its times and the divisions that placed it" {
  tab = open_with("a <b [~ c*3]>, d*12")
  tab.click("c at 5/6 for 1/12 in cycle 2")
  expect tab.texts(css(".inspector h2")) == ["c in cycle 2"]
  expect tab.texts(css(".times dd")) == ["5/6", "1/12", "11/12"]
  expect tab.texts(css(".ladder strong"))
    == ["Layer 1 of 2", "Step 2 of 2", "Choice 2 of 2", "Step 2 of 2", "Repeat 2 of 3"]
  expect tab.texts(css(".ladder code"))
    == ["a <b [~ c*3]>, d*12", "a <b [~ c*3]>", "<b [~ c*3]>", "[~ c*3]", "c*3"]
  expect tab.texts(css(".cell.lit")) == ["a <b [~ c*3]>", "<b [~ c*3]>", "[~ c*3]", "c*3", "2"]
  expect tab.texts(css(".notes li")) == [
    "Its start is 1/2 + 1/4 + 1/12 = 5/6",
    "Its length is 1 ÷ 2 ÷ 2 ÷ 3 = 1/12",
    "It coincides with d",
  ]

  track = tab.bounding_box(in_cycle("2", ".track"))
  lines = tab.bounding_boxes(css(".nesting"))
  expect lines.map(line => (12.0 * (line.x - track.x) / track.width).round()) == [6.0, 9.0, 10.0]
  expect lines.map(line => (12.0 * line.width / track.width).round()) == [6.0, 3.0, 1.0]
  expect tab.count(in_cycle("2", ".nesting")) == 3
}

test "each level says what it did, and a spread's bar shows its rotated slots" {
  tab = open_with("<a <b c>*3>(3,8,2), d")
  tab.click("b at 13/24 for 1/24 in cycle 4")
  expect tab.texts(css(".ladder .says")) == [
    "Layer 1 of 2 all play at once",
    "Slot 5 of 8, hit 2 of 3 1/2 to 5/8",
    "Choice 2 of 2 on this bracket’s turn 4",
    "Repeat 2 of 3 13/24 to 7/12",
    "Choice 1 of 2 on this bracket’s turn 5",
  ]
  expect tab.texts(css(".ladder li:nth-child(2) .cell")).join("") == "·●··●·●·"
}

test "a hit in the second time round is explained by its own cycle's turns" {
  tab = open_with("<a b>, <b a>")
  tab.click("b at 0 for 1 in cycle 2")
  expect tab.texts(css(".inspector h2")) == ["b in cycle 2"]
  expect tab.texts(css(".ladder .says"))
    == ["Layer 1 of 2 all play at once", "Choice 2 of 2 on this bracket’s turn 2"]
}

test "a rest is explained too, and coincides with nothing" {
  tab = open_with("a(1,2), b*2, c*2")
  tab.click("Rest at 1/2 for 1/2 in cycle 1")
  expect tab.texts(css(".ladder strong")) == ["Layer 1 of 3", "Slot 2 of 2, left empty"]
  expect tab.count(css(".notes li")) == 0
}

test "the shortest hit is explained until another is picked" {
  tab = open_with("a [b c]")
  expect tab.texts(css(".inspector h2")) == ["b in cycle 1"]
  tab.click("a at 0 for 1/2 in cycle 1")
  expect tab.texts(css("[aria-pressed=true] b")) == ["a"]
}

test "on a phone, a picked hit is explained in a sheet that can be closed" {
  tab = open_with("<a b c d e f g h> [i j]")
  tab.resize(390, 800)
  expect tab.bounding_box(css(".inspector")).y > 800.0
  tab.click("f at 0 for 1/2 in cycle 6")
  sheet = tab.bounding_box(css(".inspector"))
  expect (sheet.y + sheet.height).round() == 800.0
  expect not tab.bounding_box("f at 0 for 1/2 in cycle 6").overlaps(sheet)
  tab.click("Close")
  expect tab.bounding_box(css(".inspector")).y > tab.bounding_box(css(".legend")).y
}

test "a picked hit outlasts a mistake, but not a new pattern" {
  tab = open_with("a b c d")
  tab.click("d at 3/4 for 1/4 in cycle 1")
  tab.type("Pattern", "[")
  expect tab.texts(css(".inspector h2")) == ["d in cycle 1"]
  tab.type("Pattern", "e")
  expect tab.texts(css(".notes li")) == ["Nothing divides the cycle, so this has all of it."]
  tab.type("Pattern", "~")
  expect tab.has_text(css(".inspector"), "These cycles are silent.")
}

test "a hit coincides with another of the same name, but not with itself" {
  tab = open_with("a, a b")
  tab.click("a at 0 for 1 in cycle 1")
  expect tab.texts(css(".notes li")) == ["It coincides with a"]
}

test "among many cells, the lit one is still in its place" {
  tab = open_with("a*25")
  tab.click("a at 2/5 for 1/25 in cycle 1")
  (bar, cell) = (tab.bounding_box(css(".bar")), tab.bounding_box(css(".cell")))
  expect (25.0 * (cell.x - bar.x) / bar.width).round() == 10.0
  expect (25.0 * cell.width / bar.width).round() == 1.0
}

test "a held piece gives its part, its own times and its sound's full length" {
  tab = open_with("[bd sn hh]/2, cp*3")
  tab.click("sn held at 0 for 1/3 in cycle 2")
  expect tab.texts(css(".inspector h2")) == ["sn held in cycle 2"]
  expect tab.texts(css(".times dt")) == ["Starts", "Lasts", "Ends", "Full length"]
  expect tab.texts(css(".times dd")) == ["0", "1/3", "1/3", "2/3"]
  expect tab.texts(css(".ladder strong")) == ["Layer 1 of 2", "Part 2 of 2", "Step 2 of 3"]
  expect marked(tab, "placing") == "[]/2,"
  expect tab.texts(css(".notes li")) == [
    "It goes on from an earlier part, and isn’t struck again.",
    "Uncut, its length is 1 × 2 ÷ 3 = 2/3",
  ]

  tab.click("sn at 2/3 for 1/3 in cycle 1")
  expect tab.texts(css(".times dd")) == ["2/3", "1/3", "1", "2/3"]
  tab.click("hh at 1/3 for 2/3 in cycle 2")
  expect tab.texts(css(".times dd")) == ["1/3", "2/3", "1"]
}

test "a page that has only held pieces isn't called silent" {
  tab = open_with("a/40")
  expect tab.texts(css(".inspector h2")) == ["a in cycle 1"]
  tab.click("Later cycles")
  expect tab.texts(css(".inspector h2")) == ["a held in cycle 17"]
}

test "each level gives its shares, drawn to scale, and lights up just its own weight" {
  for (text, sign) in [("bd@3 [sn cp@2]", "[@2]"), ("bd _ _ [sn cp _]", "[_]")] {
    tab = open_with(text)
    tab.click("cp at 5/6 for 1/6 in cycle 1")
    expect tab.texts(css(".ladder strong"))
      == ["Step 2 of 2, 1 of 4 shares", "Step 2 of 2, 2 of 3 shares"]
    expect tab.texts(css(".notes li"))
      == ["Its start is 3/4 + 1/12 = 5/6", "Its length is 1 ÷ 4 ÷ 3 × 2 = 1/6"]
    expect marked(tab, "placing") == sign
    bar = tab.bounding_box(css("li:first-child .bar"))
    cells = tab.bounding_boxes(css(".cell"))
    expect cells.map(cell => (12.0 * cell.width / bar.width).round()) == [9.0, 3.0, 4.0, 8.0]
    tab.close()
  }
}

test "a weighted choice gives its shares, and then the part that it's on" {
  tab = open_with("<c@2 <e g>>")
  tab.click("c held at 0 for 1 in cycle 5")
  expect tab.texts(css(".ladder strong")) == ["Choice 1 of 2, 2 of 3 shares", "Part 2 of 2"]
  expect tab.texts(css(".times dd")) == ["0", "1", "1", "2"]
  expect marked(tab, "placing") == "<@2>"
}

test "a copy says which it is, and has a cell of its own" {
  tab = open_with("hh!2 bd@2!2 sn")
  tab.click("bd at 4/7 for 2/7 in cycle 1")
  expect tab.texts(css(".ladder strong")) == ["Step 4 of 5, copy 2 of 2, 2 of 7 shares"]
  expect tab.texts(css(".cell")) == ["hh", "hh", "bd", "bd", "sn"]
  expect tab.texts(css(".cell:nth-child(4).lit")) == ["bd"]
  expect marked(tab, "placing") == "@2!2"
}

test "a choice among billions is drawn and explained without a wait" {
  tab = open_with("<<<a!2000 b>!2000 c>!2000 d>")
  expect tab.texts(css(".summary h2")) == ["Repeats every 8,012,006,001 cycles"]
  go_to(tab, "8,008,002,001")
  expect tab.texts(css(".inspector h2")) == ["b in cycle 8,008,002,001"]
  expect tab.texts(css(".ladder strong")) == [
    "Choice 1 of 2001, copy 1 of 2000",
    "Choice 1 of 2001, copy 1 of 2000",
    "Choice 2001 of 2001",
  ]
}

test "a star's list says which number was picked and which repeat this is, and lights it up" {
  tab = open_with("hh*<2 4>")
  tab.click("hh at 1/2 for 1/4 in cycle 2")
  expect tab.texts(css(".ladder .says"))
    == ["Number 2 of 2 picks 4 on this star’s turn 2", "Repeat 3 of 4 1/2 to 3/4"]
  expect tab.texts(css(".cell")) == ["2", "4", "1", "2", "3", "4"]
  expect tab.texts(css(".cell.lit")) == ["4", "3"]
  expect marked(tab, "placing") == "*<4>"

  tab.click("hh at 1/2 for 1/2 in cycle 1")
  expect tab.texts(css(".ladder strong")) == ["Number 1 of 2", "Repeat 2 of 2"]
  expect marked(tab, "placing") == "*<2>"
}

test "a copied number says which copy it is, and the sums go by that number" {
  tab = open_with("sn bd*<1 4!3 8>")
  tab.click("bd at 5/8 for 1/8 in cycle 3")
  expect tab.texts(css(".ladder strong"))
    == ["Step 2 of 2", "Number 3 of 5, copy 2 of 3", "Repeat 2 of 4"]
  expect tab.texts(css(".options .cell")) == ["1", "4", "4", "4", "8"]
  expect tab.texts(css(".options .cell:nth-child(3).lit")) == ["4"]
  expect marked(tab, "placing") == "*<4!3>"
  expect tab.texts(css(".notes li"))
    == ["Its start is 1/2 + 1/8 = 5/8", "Its length is 1 ÷ 2 ÷ 4 = 1/8"]
  expect tab.count(css(".nesting")) == 2

  // A 1 divides nothing.
  tab.click("bd at 1/2 for 1/2 in cycle 1")
  expect tab.count(css(".notes li")) == 0 and tab.count(css(".nesting")) == 1
}

test "a list of one number is explained as a list, and a long one isn't written out" {
  tab = open_with("hh*<3>")
  expect tab.texts(css(".ladder strong")) == ["Number 1 of 1", "Repeat 1 of 3"]
  tab.type("Pattern", "hh*<2!2000 3>")
  go_to(tab, "2001")
  expect tab.texts(css(".ladder strong")) == ["Number 2001 of 2001", "Repeat 1 of 3"]
  expect tab.count(css(".options .cell")) == 1
}

test "each of two lists on one step has its own turn, and its own number lit up" {
  tab = open_with("a*<1 2>*<2 3>")
  expect tab.texts(css(".summary h2")) == ["Repeats every 4 cycles"]
  expect tab.texts(in_cycle("2", ".hit small")) == ["0", "1/3", "1/2", "2/3"]
  tab.click("a at 1/2 for 1/6 in cycle 2")
  expect tab.texts(css(".ladder .says")) == [
    "Number 2 of 2 picks 3 on this star’s turn 2",
    "Repeat 2 of 3 1/3 to 2/3",
    "Number 2 of 2 picks 2 on this star’s turn 4",
    "Repeat 2 of 2 1/2 to 2/3",
  ]
  expect marked(tab, "placing") == "*<2>*<3>"
}

test "each copy of a weighted choice has a cell that's as wide as its shares" {
  tab = open_with("<a@2!2 b>")
  tab.click("a held at 0 for 1 in cycle 4")
  expect tab.texts(css(".ladder strong"))
    == ["Choice 2 of 3, copy 2 of 2, 2 of 5 shares", "Part 2 of 2"]
  expect tab.texts(css("li:first-child .cell")) == ["a@2", "a@2", "b"]
  expect tab.texts(css("li:first-child .cell:nth-child(2).lit")) == ["a@2"]
  expect tab.count(css("li:first-child .lit")) == 1
  bar = tab.bounding_box(css("li:first-child .bar"))
  cells = tab.bounding_boxes(css("li:first-child .cell"))
  expect cells.map(cell => (100.0 * cell.width / bar.width).round()) == [40.0, 40.0, 20.0]
}

test "a bar numbers up to 12 repeats or parts, and has only its lit cell if there are over 24" {
  cases: List<(Text, List<Text>)> = [
    ("a*12", List.filled_by(12, i => "{i + 1}")),
    ("a*13", List.filled(13, Text("●"))),
    ("a/24", List.filled(24, Text("●"))),
    ("a/25", [""]),
    ("hh*<2!23 3>", List.filled(23, Text("2")) + ["3"]),
    ("hh*<2!24 3>", [""]),
  ]

  tab = open_with("a")
  for (text, cells) in cases {
    tab.type("Pattern", text)
    expect tab.texts(css("li:first-child .cell")) == cells
    expect tab.count(css("li:first-child .cell.lit")) == 1
  }
}
