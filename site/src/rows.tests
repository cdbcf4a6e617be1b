import test_tabs { BrowserTab, css, role, wait }
import ./reading { in_cycle, open_with }

with test_tabs

test "there's a row for each cycle and for the first repeat, with names and starts" {
  tab = open_with("a <b [~ <c d>]>")
  expect tab.texts(css(".cycle .number")) == ["1", "2", "3", "4", "5"]
  expect tab.texts(in_cycle("1", ".hit b")) == ["a", "b"]
  expect tab.texts(in_cycle("4", ".hit b")) == ["a", "d"]
  expect tab.texts(in_cycle("4", ".hit small")) == ["0", "3/4"]
  expect tab.is_visible("Rest at 1/2 for 1/4 in cycle 4")
}

test "hits and markers are drawn at their times, and layers below each other" {
  tab = open_with("a [b c] ~, d*6")
  track = tab.bounding_box(in_cycle("1", ".track"))
  c = tab.bounding_box("c at 1/2 for 1/6 in cycle 1")
  d = tab.bounding_box("d at 5/6 for 1/6 in cycle 1")
  marker = tab.bounding_box(in_cycle("1", "[aria-label='b + d coincide at 1/3']"))
  expect (c.x - track.x - track.width / 2.0).abs() < 1.0
  expect (c.width - track.width / 6.0).abs() < 1.0
  expect (d.x + d.width - track.x - track.width).abs() < 1.0
  expect c.y == track.y and d.y == c.y + c.height
  expect (marker.x - track.x - track.width / 3.0).abs() < 1.0
}

test "each cycle has its own markers" {
  tab = open_with("a*2, <b*3 [~ c]>")
  expect tab.attribute(in_cycle("1", ".marker"), "aria-label") == "a + b coincide at 0"
  expect tab.attribute(in_cycle("2", ".marker"), "aria-label") == "a + c coincide at 1/2"
  expect tab.texts(in_cycle("2", ".met small")) == ["1/2", "1/2"]
}

test "the arrow keys move along a lane, across lanes and across rows" {
  tab = open_with("a <b c>, d e f")
  tab.click("d at 0 for 1/3 in cycle 1")
  route = [
    ("left", "d at 0 for 1/3 in cycle 1"),
    ("right", "e at 1/3 for 1/3 in cycle 1"),
    ("right", "f at 2/3 for 1/3 in cycle 1"),
    ("right", "f at 2/3 for 1/3 in cycle 1"),
    ("down", "c at 1/2 for 1/2 in cycle 2"),
    ("down", "e at 1/3 for 1/3 in cycle 2"),
    ("down", "a at 0 for 1/2 in cycle 3"),
    ("up", "d at 0 for 1/3 in cycle 2"),
    ("up", "a at 0 for 1/2 in cycle 2"),
  ]

  for (key, reached) in route {
    tab.press(key)
    expect tab.is_focused(reached) and tab.attribute(reached, "aria-pressed") == "true"
  }
}

test "Tab still reaches the rows when the picked hit's page has been turned" {
  tab = open_with("<a b c d e> <t u v w x y z>")
  tab.click("b at 0 for 1/2 in cycle 2")
  tab.click("Later cycles")
  expect tab.texts(css(".inspector h2")) == ["b in cycle 2"]
  expect tab.attribute(css(".piece[tabindex='0']"), "aria-label") == "b at 0 for 1/2 in cycle 17"
}

test "a hit that's too narrow for its name has it in a tooltip" {
  tab = open_with("a*100")
  tab.hover("a at 7/100 for 1/100 in cycle 1")
  wait(1s)
  expect tab.texts(role(:tooltip)) == ["a at 7/100 for 1/100"]
}

test "the ruler's marks line up with the hits below them" {
  tab = open_with("a b c")
  expect tab.texts(css(".marks span")) == ["0", "1/3", "2/3", "1"]
  mark = tab.bounding_box(css(".marks span", text: "2/3"))
  expect (mark.x - tab.bounding_box("c at 2/3 for 1/3 in cycle 1").x).abs() < 1.0
}

fn hue_of(tab: BrowserTab, hit: Str) -> Text? {
  (try (try tab.attribute(hit, "style")).cut_text("--hue:").1).cut(';').0.trim()
}

test "a name has one color, and the next name has another" {
  tab = open_with("a b a")
  expect hue_of(tab, "a at 0 for 1/3 in cycle 1") == "35"
  expect hue_of(tab, "b at 1/3 for 1/3 in cycle 1") == "195"
  expect hue_of(tab, "a at 2/3 for 1/3 in cycle 1") == "35"
}
