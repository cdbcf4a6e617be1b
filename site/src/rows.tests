import test_tabs { css }
import ./reading { in_cycle, open_with }

with test_tabs

test "there's a row for each cycle and for the first repeat, with names and starts" {
  tab = open_with("a <b [~ <c d>]>")
  expect tab.texts(css(".cycle .number")) == ["1", "2", "3", "4", "5"]
  expect tab.texts(in_cycle("1", ".hit b")) == ["a", "b"]
  expect tab.texts(in_cycle("4", ".hit b")) == ["a", "d"]
  expect tab.texts(in_cycle("4", ".hit small")) == ["0", "3/4"]
  expect tab.is_visible("Rest at 1/2 for 1/4 in cycle 4")
}

test "hits and markers are drawn at their times, and layers below each other" {
  tab = open_with("a [b c] ~, d*6")
  track = tab.bounding_box(in_cycle("1", ".track"))
  c = tab.bounding_box("c at 1/2 for 1/6 in cycle 1")
  d = tab.bounding_box("d at 5/6 for 1/6 in cycle 1")
  marker = tab.bounding_box(in_cycle("1", "[aria-label='b + d coincide at 1/3']"))
  expect (c.x - track.x - track.width / 2.0).abs() < 1.0
  expect (c.width - track.width / 6.0).abs() < 1.0
  expect (d.x + d.width - track.x - track.width).abs() < 1.0
  expect c.y == track.y and d.y == c.y + c.height
  expect (marker.x + 1.0 - track.x - track.width / 3.0).abs() < 1.0
}

test "each cycle has its own markers" {
  tab = open_with("a*2, <b*3 [~ c]>")
  expect tab.attribute(in_cycle("1", ".marker"), "aria-label") == "a + b coincide at 0"
  expect tab.attribute(in_cycle("2", ".marker"), "aria-label") == "a + c coincide at 1/2"
}
