import test_tabs { css }
import ./page_helpers { go_to, in_cycle, marked_rows, open_with, thirty_five_cycles }

with test_tabs

test "a long repeat is drawn a page at a time" {
  tab = open_with(thirty_five_cycles)
  expect tab.is_visible("Cycles 1 to 16") and tab.is_disabled("Earlier cycles")
  expect tab.texts(css(".repeat-line"))
    == ["After 19 more cycles, cycle 36 sounds the same as cycle 1"]
  tab.click("Later cycles")
  expect tab.texts(in_cycle("17", ".hit b")) == ["b", "v"]
  tab.click("Later cycles")
  expect tab.texts(css(".cycle .number")) == ["33", "34", "35", "36"]
  expect tab.is_disabled("Later cycles")
  tab.click("Earlier cycles")
  expect tab.is_visible("Cycles 17 to 32")
  tab.type("Pattern", "<a b>")
  expect tab.texts(css(".cycle .number")) == ["1", "2", "3"] and not tab.is_visible("Go")
}

test "going past the end leads to the cycle that sounds the same" {
  tab = open_with(thirty_five_cycles)
  go_to(tab, "1,000")
  expect tab.is_visible("Cycle 1,000 sounds the same as cycle 20.")
  expect tab.is_visible("Cycles 17 to 32")
}

test "only a cycle past the end is said to sound like another" {
  tab = open_with(thirty_five_cycles)
  for cycle in ["1", "35"] {
    go_to(tab, cycle)
    expect tab.texts(css(".pager p")) == [""]
  }

  go_to(tab, "36")
  expect tab.texts(css(".pager p")) == ["Cycle 36 sounds the same as cycle 1."]
}

test "something that isn't a cycle's number goes nowhere" {
  tab = open_with(thirty_five_cycles)
  for wrong in ["", "0", "-3", "1.5", "soon"] {
    go_to(tab, "33")
    expect tab.texts(css(".pager p")) == [""]
    go_to(tab, wrong)
    expect tab.is_visible("Give a cycle’s number, from 1 up.") and tab.is_visible("Cycles 33 to 35")
  }
}

test "the one different hit in 2 to the power 70 cycles can be reached" {
  tab = open_with("<a ".repeat(70) + "b" + ">".repeat(70))
  go_to(tab, "1180591620717411303424")
  expect tab.texts(in_cycle("1,180,591,620,717,411,303,424", ".hit b")) == ["b"]
  expect tab.count(css(".hit b", text: "b")) == 1
}

test "going to a cycle marks its row, brings it into view and explains its first hit" {
  for (width, height) in [(1280, 720), (390, 800)] {
    tab = open_with("<a b c d e f g> <a b c d e>")
    tab.resize(width, height)
    go_to(tab, "30")
    expect marked_rows(tab) == ["30"]
    expect tab.texts(css(".inspector h2")) == ["b in cycle 30"]
    row = tab.bounding_box(css("[aria-label='Cycle 30']"))
    expect row.y >= 0.0 and row.y + row.height <= F64(height)
    expect not row.overlaps(tab.bounding_box(css(".inspector")))
    tab.close()
  }
}

test "a cycle's first hit is the earliest in any layer, and a silent cycle explains its own rest" {
  tab = open_with("~ ~ <a ~ b c d>, ~ <t ~ u v w x y>")
  go_to(tab, "31")
  expect tab.texts(css(".inspector h2")) == ["u in cycle 31"]
  go_to(tab, "37")
  expect marked_rows(tab) == ["2"] and tab.texts(css(".inspector h2")) == ["Rest in cycle 2"]
  tab.type("Pattern", thirty_five_cycles)
  expect marked_rows(tab) == []
}

test "going to a cycle passes over a held piece for its first hit, if it has one" {
  tab = open_with("a/20 b")
  go_to(tab, "18")
  expect tab.texts(css(".inspector h2")) == ["b in cycle 18"]
  tab.type("Pattern", "a/1000/1000/1000")
  go_to(tab, "1,000,000,000")
  expect tab.texts(css(".summary h2")) == ["Repeats every 1,000,000,000 cycles"]
  expect tab.count(in_cycle("1,000,000,000", ".piece")) == 1
  expect tab.texts(css(".inspector h2")) == ["a held in cycle 1,000,000,000"]
}
