import test_tabs { css }
import ./page_helpers { in_cycle, open_with }

with test_tabs

test "a mistake is explained, and the last good pattern stays until it's mended" {
  tab = open_with("a b")
  tab.type("Pattern", "a b [c")
  expect tab.texts(css(".mistake strong")) == ["This [ is never closed. It needs a ]."]
  expect tab.texts(in_cycle("1", ".hit b")) == ["a", "b"]
  tab.type("Pattern", "a b [c]")
  expect tab.texts(css(".mistake")) == [""]
  expect tab.texts(in_cycle("1", ".hit b")) == ["a", "b", "c"]
}

test "an empty field clears the rows, and isn't a mistake" {
  tab = open_with("  ")
  expect tab.count(css(".cycle")) == 0 and tab.texts(css(".mistake")) == [""]
  expect tab.is_visible(css(".nothing"))
}

test "long names and long numbers fit a phone" {
  tab = open_with("<a ".repeat(45) + "b".repeat(60) + ">".repeat(45))
  tab.resize(360, 740)
  expect not tab.overflows_horizontally(css("html"))
}

// The proofs leave out running out of stack, so this tries the deepest tree in a real browser.
test "the deepest pattern that's accepted is drawn and explained" {
  tab = open_with("<".repeat(99) + "a" + ">".repeat(99))
  expect tab.texts(in_cycle("1", ".hit b")) == ["a"] and tab.count(css(".ladder li")) == 99
  tab.paste("Pattern", "*1")
  expect tab.texts(css(".mistake strong")) == ["This is nested too deeply to unfold."]
}

test "nothing that someone clicks or types at random breaks the page" {
  set_time_limit(2m)
  tab = open_with("bd <sn [~ cp]>, hh(3,8)")
  tab.run_random_steps(60)
}

test "the example in README.md is as it's shown there" {
  tab = open_with("bd [hh <sn cp>], rim*4")
  expect tab.texts(css(".summary h2")) == ["Repeats every 2 cycles"]
  for (cycle, choice) in [("1", "sn"), ("2", "cp")] {
    expect tab.texts(in_cycle(cycle, ".hit b")) == ["bd", "hh", choice, "rim", "rim", "rim", "rim"]
    expect tab.texts(in_cycle(cycle, ".hit small")) == ["0", "1/2", "3/4", "0", "1/4", "1/2", "3/4"]
    expect tab.count(in_cycle(cycle, ".marker")) == 3
    for (name, time) in [("bd", "0"), ("hh", "1/2"), (choice, "3/4")] {
      expect tab.is_visible(in_cycle(cycle, "[aria-label='{name} + rim coincide at {time}']"))
    }
  }

  expect tab.texts(css(".repeat-line")) == ["Cycle 3 sounds the same as cycle 1"]
  tab.click("cp at 3/4 for 1/4 in cycle 2")
  expect tab.texts(css(".ladder strong"))
    == ["Layer 1 of 2", "Step 2 of 2", "Step 2 of 2", "Choice 2 of 2"]
  expect tab.texts(css(".notes li")).first() == "Its start is 1/2 + 1/4 = 3/4"
}
