import test_tabs { css }
import ./page_helpers { marked, open_with }

with test_tabs

test "the selected hit's word and its own brackets light up in the text" {
  tab = open_with("[a b] <[c d(3,8)]*2 [e]>")
  tab.click("d at 5/8 for 1/64 in cycle 1")
  expect marked(tab, "chosen") == "d"
  expect marked(tab, "placing") == "<[(3,8)]*2>"
  tab.click("a at 0 for 1/4 in cycle 2")
  expect marked(tab, "placing") == "[]"
}

test "a layer's commas light up, but not those of a bracket beside it" {
  tab = open_with("<a b, c> [d, e]")
  tab.click("b at 0 for 1/2 in cycle 2")
  expect marked(tab, "placing") == "<,>"
}

test "pointing at a level or an alternation shows where it's written" {
  tab = open_with("a <[b c] d>")
  tab.hover(css(".ladder li:last-child"))
  expect marked(tab, "pointed") == "[bc]"
  tab.hover(css(".summary li"))
  expect marked(tab, "pointed") == "<[bc]d>"
  tab.hover(css("h1"))
  expect marked(tab, "pointed") == ""
}

test "a mistake is marked, and the old pattern's brackets aren't" {
  tab = open_with("[a b]")
  tab.type("Pattern", "[a b] c(9,8)")
  expect marked(tab, "faulty") == "(9,8)"
  expect marked(tab, "placing") == "" and marked(tab, "chosen") == ""
}

test "a whole file that's pasted by accident is refused, and isn't colored" {
  tab = open_with("a ".repeat(2_001))
  expect tab.texts(css(".mistake strong")) == ["This is too long to unfold."]
  expect tab.count(css(".colored span")) == 0
}

test "the field grows with a pattern that wraps" {
  tab = open_with("bd")
  one_line = tab.bounding_box("Pattern").height
  tab.paste("Pattern", " sn bd".repeat(40))
  expect tab.bounding_box("Pattern").height > 2.0 * one_line
  expect tab.bounding_box("Pattern") == tab.bounding_box(css(".colored"))
}

test "a sign that may only be inside a name is marked when it comes first" {
  tab = open_with("0 -1 3")
  expect tab.texts(css(".mistake strong")) == ["- isn’t part of this notation."]
  expect marked(tab, "faulty") == "-"
}

test "the keyboard can show which of two like alternations is meant" {
  tab = open_with("<a b> <c <a b>>")
  tab.focus("Tempo")
  tab.press("tab")
  expect marked(tab, "pointed") == "<ab>"
}

test "Tab lights up each place that hovering over any list item does, in the same order" {
  tab = open_with("a <[b c*2] <d e>(1,2)>, f")
  var hovered = List<Text>(), tabbed = List<Text>()
  for list in [".summary", ".ladder", ".notes"] {
    for i in 1..=tab.count(css("{list} li")) {
      tab.hover(css("{list} li:nth-child({i})"))
      hovered.push(marked(tab, "pointed"))
    }
  }

  tab.hover(css("h1"))
  tab.focus("Tempo")
  for _ in 0..12 {
    tab.press("tab")
    tabbed.push(marked(tab, "pointed"))
  }

  hovered.retain(place => not place.is_empty())
  expect hovered.size == 7 and tabbed.filter(place => not place.is_empty()) == hovered
}

test "a misplaced or misnumbered weight, copy or slash is marked" {
  cases = [
    ("_ bd", "_"), ("bd@0", "@0"), ("bd!0", "!0"), ("bd/0", "/0"), ("bd@1.5", "@1.5"),
    ("bd/2001", "2001"), ("bd@2*3", "*"), ("bd@2@3", "@"), ("bd!2@3", "@"), ("bd/<1 2>", "/"),
  ]

  tab = open_with("bd_ sn")
  expect marked(tab, "sound") == "bd_sn" and marked(tab, "faulty") == ""
  for (text, fault) in cases {
    tab.type("Pattern", text)
    expect marked(tab, "faulty") == fault and tab.count(css(".mistake strong")) == 1
  }
}

test "a mistake in a star's list is marked" {
  cases = [
    ("hh*<>", ">"), ("hh*<2 0>", "0"), ("hh*<2 2001>", "2001"), ("hh*<2 1.5>", "1.5"),
    ("hh*<2 ~>", "~"), ("hh*<2 bd>", "bd"), ("hh*<2, 4>", ","), ("hh*<2@3 4>", "@"),
    ("hh*<2 <3 4>>", "<"), ("hh*<2 4", "<"), ("hh*[2 4]", "*"), ("bd(<3 5>,8)", "("),
  ]

  tab = open_with("hh*<2 4>")
  expect marked(tab, "faulty") == ""
  for (text, fault) in cases {
    tab.type("Pattern", text)
    expect marked(tab, "faulty") == fault and tab.count(css(".mistake strong")) == 1
  }
}

test "a bracket in place of the end of a name is marked, and the form that's suggested works" {
  cases = [
    ("bd:<0 3> sn", "bd:<"), ("bd:[1 2] sn", "bd:["), ("c'<maj min> e", "c'<"),
    ("bd*4, hh:<0 1>*8", "hh:<"),
  ]

  tab = open_with("bd")
  for (text, fault) in cases {
    tab.type("Pattern", text)
    expect marked(tab, "faulty") == fault and tab.has_text(css(".mistake"), "<bd:0 bd:3>")
  }

  tab.type("Pattern", "<bd:0 bd:3> sn")
  expect tab.is_visible("sn at 1/2 for 1/2 in cycle 1")
  expect tab.texts(css(".summary h2")) == ["Repeats every 2 cycles"]
  tab.type("Pattern", "c' e' bd[sn cp]")
  expect tab.is_visible("sn at 3/4 for 1/8 in cycle 1")
  expect tab.is_visible("cp at 7/8 for 1/8 in cycle 1")
}

test "a stray closing bracket is marked, and not the good one round it" {
  tab = open_with("[bd <sn cp>> hh]")
  expect tab.texts(css(".mistake strong")) == ["This > doesn’t close anything that’s open."]
  expect marked(tab, "faulty") == ">" and marked(tab, "faulty ~ span") == "hh]"
  tab.type("Pattern", "[bd <sn cp] hh")
  expect tab.texts(css(".mistake strong")) == ["This < needs a > before the ]."]
  expect marked(tab, "faulty") == "<"
}
