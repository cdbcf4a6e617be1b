import test_tabs { css }
import ./count { Count }
import ./page_helpers { open_with }

with test_tabs

test "the repeat length is stated, with the alternations that make it" {
  tab = open_with("<a <b c>> <d e f>")
  expect tab.texts(css(".summary h2")) == ["Repeats every 12 cycles"]
  expect tab.texts(css(".summary li")) == ["<a <b c>> every 2", "<b c> every 4", "<d e f> every 3"]
  expect tab.texts(css(".repeat-line")) == ["Cycle 13 sounds the same as cycle 1"]
  expect tab.texts(css(".echo .hit b")) == ["a", "d"]
  expect tab.count(css(".caveat")) == 0
  expect tab.texts(css(".summary .time")) == ["24 seconds at this tempo"]
  tab.type("Tempo", "6")
  expect tab.texts(css(".summary .time")) == ["2 minutes at this tempo"]
}

test "the page says when the sounds are back before the brackets" {
  tab = open_with("<a b>, <b a>")
  expect tab.texts(css(".summary h2")) == ["Repeats every cycle"]
  expect tab.has_text(css(".caveat"), "The brackets take 2 cycles to line up")
  expect tab.texts(css(".echo .hit b")) == ["b", "a"]
}

test "a length of 2 to the power 70 is given in full, and isn't called the shortest" {
  tab = open_with("<a ".repeat(70) + "b" + ">".repeat(70))
  expect tab.texts(css(".summary h2")) == ["Repeats every 1,180,591,620,717,411,303,424 cycles"]
  expect tab.has_text(css(".caveat"), "too many cycles to rule out a shorter one")
  expect tab.texts(css(".summary li")).last() == "and 62 more"
}

test "a busy pattern whose length has hundreds of prime factors doesn't freeze the page" {
  set_time_limit(1m)
  tab = open_with("<".repeat(97) + "a" + "{"~".repeat(31)}>".repeat(97) + "(2000,2000)")
  var length = Count(1)
  for _ in 0..97 { length = length.times(32) }
  expect tab.texts(css(".summary h2")) == ["Repeats every {length.with_commas()} cycles"]
  expect tab.count(css(".caveat")) == 0
}

test "a slowed step is listed with how often it comes round" {
  tab = open_with("bd <a b>/2")
  expect tab.texts(css(".summary h2")) == ["Repeats every 4 cycles"]
  expect tab.texts(css(".summary li")) == ["<a b>/2 every 2", "<a b> every 4"]
}

test "a star's list is listed with how often it comes round" {
  tab = open_with("bd*<1 2> hh*<1 2 3>")
  expect tab.texts(css(".summary h2")) == ["Repeats every 6 cycles"]
  expect tab.texts(css(".summary li")) == ["<1 2> every 2", "<1 2 3> every 3"]
}
