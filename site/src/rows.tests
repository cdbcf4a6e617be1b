import test_tabs { BrowserTab, css, role, wait }
import ./page_helpers { go_to, in_cycle, open_with, thirty_five_cycles }
import ./sketch { Note, Sketch, struck, ticks_in_a_cycle }

with test_tabs

test "there's a row for each cycle and for the first repeat, with names and starts" {
  tab = open_with("a <b [~ <c d>]>")
  expect tab.texts(css(".cycle .number")) == ["1", "2", "3", "4", "5"]
  expect tab.texts(in_cycle("1", ".hit b")) == ["a", "b"]
  expect tab.texts(in_cycle("4", ".hit b")) == ["a", "d"]
  expect tab.texts(in_cycle("4", ".hit small")) == ["0", "3/4"]
  expect tab.is_visible("Rest at 1/2 for 1/4 in cycle 4")
}

test "hits and markers are drawn at their times, and layers below each other" {
  tab = open_with("a [b c] ~, d*6")
  track = tab.bounding_box(in_cycle("1", ".track"))
  c = tab.bounding_box("c at 1/2 for 1/6 in cycle 1")
  d = tab.bounding_box("d at 5/6 for 1/6 in cycle 1")
  marker = tab.bounding_box(in_cycle("1", "[aria-label='b + d coincide at 1/3']"))
  expect (c.x - track.x - track.width / 2.0).abs() < 1.0
  expect (c.width - track.width / 6.0).abs() < 1.0
  expect (d.x + d.width - track.x - track.width).abs() < 1.0
  expect c.y == track.y and d.y == c.y + c.height
  expect (marker.x - track.x - track.width / 3.0).abs() < 1.0
}

test "each cycle has its own markers" {
  tab = open_with("a*2, <b*3 [~ c]>")
  expect tab.attribute(in_cycle("1", ".marker"), "aria-label") == "a + b coincide at 0"
  expect tab.attribute(in_cycle("2", ".marker"), "aria-label") == "a + c coincide at 1/2"
  expect tab.texts(in_cycle("2", ".met small")) == ["1/2", "1/2"]
}

test "a comma in a number starts a layer" {
  cases: List<(Text, List<Text>)> = [
    ("hh*2,000", ["hh at 0 for 1/2", "hh at 1/2 for 1/2", "000 at 0 for 1"]),
    ("bd@1,5 sn", ["bd at 0 for 1", "5 at 0 for 1/2", "sn at 1/2 for 1/2"]),
  ]

  tab = open_with("a")
  for (text, hits) in cases {
    tab.type("Pattern", text)
    expect tab.count(in_cycle("1", ".piece")) == hits.size
    for hit in hits { expect tab.is_visible("{hit} in cycle 1") }
  }
}

test "the markers follow the number that a star takes" {
  tab = open_with("hh*<2 3>, bd*2")
  expect tab.count(in_cycle("1", ".marker")) == 2
  expect tab.texts(in_cycle("1", ".met small")) == ["0", "1/2", "0", "1/2"]
  expect tab.attribute(in_cycle("2", ".marker"), "aria-label") == "hh + bd coincide at 0"
}

test "a held piece is labeled as going on, and gets no marker" {
  tab = open_with("[bd sn hh]/2, cp*3")
  expect tab.texts(css(".summary h2")) == ["Repeats every 2 cycles"]
  expect tab.is_visible("bd at 0 for 2/3 in cycle 1")
    and tab.is_visible("sn at 2/3 for 1/3 in cycle 1")
  expect tab.count(in_cycle("1", ".marker")) == 2
  expect tab.is_visible(in_cycle("1", "[aria-label='bd + cp coincide at 0']"))
  expect tab.is_visible(in_cycle("1", "[aria-label='sn + cp coincide at 2/3']"))
  expect tab.attribute(css(".held"), "aria-label") == "sn held at 0 for 1/3 in cycle 2"
  expect tab.texts(css(".held b")) == ["…sn"] and tab.texts(css(".held small")) == ["held"]
  expect tab.is_visible("hh at 1/3 for 2/3 in cycle 2")
  expect tab.attribute(in_cycle("2", ".marker"), "aria-label") == "hh + cp coincide at 1/3"
  expect tab.has_text(css(".legend"), "A striped piece is held")
}

test "the arrow keys reach a held piece" {
  tab = open_with("[bd sn hh]/2")
  tab.click("hh at 1/3 for 2/3 in cycle 2")
  tab.press("left")
  expect tab.is_focused("sn held at 0 for 1/3 in cycle 2")
  tab.press("up")
  tab.press("down")
  expect tab.is_focused("sn held at 0 for 1/3 in cycle 2")
}

// How far along the track a time is, in pixels.
fn pixels(ticks: Int, track_width: F64) -> F64 { track_width * F64(ticks) / F64(ticks_in_a_cycle) }

fn in_cycles(ticks: Int) -> Text {
  common = ticks.gcd(ticks_in_a_cycle)
  (top, bottom) = (ticks / common, ticks_in_a_cycle / common)
  if bottom == 1 { "{top}" } else { "{top}/{bottom}" }
}

fn shared_starts(hits: [Note]) -> List<Int> {
  starts = Set.of(hits.map(hit => hit.start)).keys()
  starts.filter(start => hits.count(hit => hit.start == start) > 1).sorted()
}

test "generated lines are drawn as the model plays them, with a marker at each shared start" {
  set_time_limit(2m)
  var most_markers = 0, held_pieces = 0
  for seed in [0, 1, 2, 3, 6, 8] {
    var model = Sketch(u64(seed))
    tab = open_with(model.text)
    for cycle in ["1", "2"] {
      notes = model.play_next_cycle()
      hits = struck(notes)
      held_pieces += notes.count(note => note.is_held)
      track = tab.bounding_box(in_cycle(cycle, ".track"))
      blocks = tab.bounding_boxes(in_cycle(cycle, ".piece"))
      expect blocks.size == notes.size
      for i, note in notes {
        // A narrow hit doesn't show its name, but every piece has it in its label.
        name = if note.word == "~" {
          "Rest"
        } else if note.is_held {
          "{note.word} held"
        } else {
          note.word
        }

        expect tab.attribute(in_cycle(cycle, ".piece:nth-child({i + 1})"), "aria-label")
          == "{name} at {in_cycles(note.start)} for {in_cycles(note.length)} in cycle {cycle}"
        expect (blocks[i].x - track.x - pixels(note.start, track.width)).abs() < 1.0
        expect (blocks[i].width - pixels(note.length, track.width)).abs() < 1.0
      }

      starts = shared_starts(hits)
      expect tab.count(in_cycle(cycle, ".marker")) == starts.size
      most_markers = max(most_markers, starts.size)
      if starts.is_empty() { continue }
      markers = tab.bounding_boxes(in_cycle(cycle, ".marker")).sorted_by(marker => marker.x)
      for i, start in starts {
        expect (markers[i].x - track.x - pixels(start, track.width)).abs() < 1.0
      }
    }

    tab.close()
  }

  // If sketches change, choose seeds again so that one of them is this crowded, and one has a held
  // piece.
  expect most_markers >= 6 and held_pieces > 0
}

test "the arrow keys move along a lane, across lanes and across rows" {
  tab = open_with("a <b c>, d e f")
  tab.click("d at 0 for 1/3 in cycle 1")
  route = [
    ("left", "d at 0 for 1/3 in cycle 1"),
    ("right", "e at 1/3 for 1/3 in cycle 1"),
    ("right", "f at 2/3 for 1/3 in cycle 1"),
    ("right", "f at 2/3 for 1/3 in cycle 1"),
    ("down", "c at 1/2 for 1/2 in cycle 2"),
    ("down", "e at 1/3 for 1/3 in cycle 2"),
    ("down", "a at 0 for 1/2 in cycle 3"),
    ("up", "d at 0 for 1/3 in cycle 2"),
    ("up", "a at 0 for 1/2 in cycle 2"),
  ]

  for (key, reached) in route {
    tab.press(key)
    expect tab.is_focused(reached) and tab.attribute(reached, "aria-pressed") == "true"
  }
}

test "Tab still reaches the rows when the picked hit's page has been turned" {
  tab = open_with(thirty_five_cycles)
  tab.click("b at 0 for 1/2 in cycle 2")
  tab.click("Later cycles")
  expect tab.texts(css(".inspector h2")) == ["b in cycle 2"]
  expect tab.attribute(css(".piece[tabindex='0']"), "aria-label") == "b at 0 for 1/2 in cycle 17"
}

test "a hit that's too narrow for its name has it in a tooltip" {
  tab = open_with("a*100")
  tab.hover("a at 7/100 for 1/100 in cycle 1")
  wait(1s)
  expect tab.texts(role(:tooltip)) == ["a at 7/100 for 1/100"]
}

test "the ruler's marks line up with the hits below them" {
  tab = open_with("a b c")
  expect tab.texts(css(".marks span")) == ["0", "1/3", "2/3", "1"]
  mark = tab.bounding_box(css(".marks span", text: "2/3"))
  expect (mark.x - tab.bounding_box("c at 2/3 for 1/3 in cycle 1").x).abs() < 1.0
}

test "a lone weighted step sets the ruler" {
  expect open_with("c@3, bd*4").texts(css(".marks span")) == ["0", "1/3", "2/3", "1"]
}

test "the ruler's labels never run together, however narrow the rows are" {
  set_time_limit(2m)

  // Far into this repeat, the cycles' long numbers leave the least room for the rows.
  far_off = "<a ".repeat(30) + "b" + ">".repeat(30)
  for slots in [16, 7, 6, 5] {
    tab = open_with("bd(5,{slots}), {far_off}")
    for cycle in ["1", "1,000,000"] {
      go_to(tab, cycle)
      for width in [280, 320, 390, 900] {
        tab.resize(width, 800)
        labels = tab.bounding_boxes(css(".marks span"))
        expect labels.size >= 3 and not tab.overflows_horizontally(css("html"))
        for i in 1..labels.size { expect labels[i - 1].x + labels[i - 1].width <= labels[i].x }
      }
    }

    tab.close()
  }
}

test "a phone has room for every label of a ruler in eighths" {
  tab = open_with("bd(5,16)")
  tab.resize(390, 800)
  expect tab.texts(css(".marks span")).join(" ") == "0 1/8 1/4 3/8 1/2 5/8 3/4 7/8 1"
  expect not tab.bounding_box(css(".marks span", text: "7/8"))
    .overlaps(tab.bounding_box(css(".marks span:last-child")))
}

fn hue_of(tab: BrowserTab, hit: Str) -> Text? {
  (try (try tab.attribute(hit, "style")).cut_text("--hue:").1).cut(';').0.trim()
}

test "a name has one color, and the next name has another" {
  tab = open_with("a b a")
  expect hue_of(tab, "a at 0 for 1/3 in cycle 1") == "35"
  expect hue_of(tab, "b at 1/3 for 1/3 in cycle 1") == "195"
  expect hue_of(tab, "a at 2/3 for 1/3 in cycle 1") == "35"
}

test "an arrow with Alt, Ctrl or ⌘ is left to the browser, which may use it for Back" {
  tab = open_with("<a b> c d, e")
  tab.click("c at 1/3 for 1/3 in cycle 2")
  for modifier in ["alt", "control", "meta"] {
    for arrow in ["right", "up", "down"] {
      tab.press("{modifier}+{arrow}")
      expect tab.texts(css(".inspector h2")) == ["c in cycle 2"]
    }
  }
}
