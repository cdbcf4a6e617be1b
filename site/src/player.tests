import random
import test_tabs { BrowserTab, css, wait }
import ./node { Source }
import ./span { whole_cycle }
import ./page_helpers { go_to, in_cycle, marked_rows, open_with, thirty_five_cycles }

with test_tabs

fn words_sounding(tab: BrowserTab) -> List<Text> { tab.texts(css(".colored .sounding")) }

test "the playhead crosses each row in turn, and goes round at the repeat" {
  tab = open_with("a <b c>")
  tab.click("Play")
  wait(620ms)
  track = tab.bounding_box(in_cycle("1", ".track"))
  expect ((tab.bounding_box(css(".playhead")).x - track.x) / track.width - 0.25).abs() < 0.02
  expect words_sounding(tab) == ["a"]
  wait(3s)
  expect words_sounding(tab) == ["c"] and tab.count(in_cycle("2", ".playhead")) == 1
  wait(2s)
  expect words_sounding(tab) == ["b"] and tab.count(in_cycle("1", ".playhead")) == 1
  tab.click("Stop")
  wait(1s)
  expect words_sounding(tab) == [] and tab.count(css(".playhead")) == 0
}

test "the tempo sets how long a cycle takes, and Ctrl+Enter works in the field" {
  tab = open_with("<a b c d>")
  tab.type("Tempo", "60")
  tab.press_in("Pattern", "control+enter")
  wait(2.5s)
  expect words_sounding(tab) == ["c"] and tab.value("Pattern") == "<a b c d>"
  tab.press_in("Pattern", "control+enter")
  expect tab.is_visible("Play")
}

test "the music goes on through edits and mistakes, and stops when the field is emptied" {
  tab = open_with("<a b c d>")
  tab.click("Play")
  wait(6.5s)
  tab.type("Pattern", "<x y>")
  wait(100ms)
  expect words_sounding(tab) == ["y"]
  tab.type("Pattern", "<x y> [")
  wait(2s)
  expect tab.count(in_cycle("1", ".playhead")) == 1
  tab.type("Pattern", "")
  wait(100ms)
  expect tab.is_disabled("Play")
}

test "the pages turn with the music, and turning one moves the music" {
  tab = open_with(thirty_five_cycles)
  tab.type("Tempo", "60")
  tab.click("Play")
  wait(500ms)
  tab.click("Later cycles")
  tab.click("Later cycles")
  wait(100ms)
  expect tab.count(in_cycle("33", ".playhead")) == 1
  wait(3s)
  expect tab.is_visible("Cycles 1 to 16") and tab.count(in_cycle("1", ".playhead")) == 1
}

fn cycles_playing(tab: BrowserTab) -> List<Text> { tab.texts(css(".cycle:has(.playhead) .number")) }

test "Play starts at the cycle that was gone to, or at the one that it repeats" {
  for cycle in ["24", "59"] {
    tab = open_with(thirty_five_cycles)
    go_to(tab, cycle)
    tab.click("Play")
    wait(500ms)
    expect cycles_playing(tab) == ["24"] and words_sounding(tab) == ["d"]
    wait(1s)
    expect cycles_playing(tab) == ["24"] and words_sounding(tab) == ["v"]
    tab.close()
  }
}

test "going to a cycle moves the music to its start, and Play ignores a mark on another page" {
  tab = open_with(thirty_five_cycles)
  tab.click("Play")
  wait(1.5s)
  go_to(tab, "10")
  wait(200ms)
  expect cycles_playing(tab) == ["10"] and words_sounding(tab) == ["e"]
  tab.click("Stop")
  tab.click("Later cycles")
  tab.click("Play")
  wait(200ms)
  expect cycles_playing(tab) == ["17"] and words_sounding(tab) == ["b"]
}

test "the music keeps its place when the line is changed, and the page follows" {
  tab = open_with(thirty_five_cycles)
  go_to(tab, "23")
  tab.click("Play")
  wait(3.3s)
  tab.paste("Pattern", " ")
  wait(100ms)
  expect cycles_playing(tab) == ["24"] and words_sounding(tab) == ["v"]
  expect tab.is_visible("Cycles 17 to 32")
  tab.type("Pattern", "<a b c d e>")
  wait(100ms)
  expect cycles_playing(tab) == ["4"] and words_sounding(tab) == ["d"]
}

test "Go moves the music while the line has a mistake, and only an empty field loses its place" {
  tab = open_with(thirty_five_cycles)
  tab.click("Play")
  tab.paste("Pattern", " [")
  go_to(tab, "20")
  wait(300ms)
  expect marked_rows(tab) == ["20"] and cycles_playing(tab) == ["20"]
  expect tab.count(css(".mistake strong")) == 1
  for key in ["end", "backspace", "backspace"] { tab.press_in("Pattern", key) }
  wait(300ms)
  expect marked_rows(tab) == [] and cycles_playing(tab) == ["20"]
  expect tab.value("Pattern") == thirty_five_cycles and tab.is_visible("Cycles 17 to 32")
  tab.type("Pattern", "")
  wait(100ms)
  expect tab.is_disabled("Play")
  tab.paste("Pattern", thirty_five_cycles)
  wait(300ms)
  expect tab.is_visible("Play") and cycles_playing(tab) == [] and tab.is_visible("Cycles 1 to 16")
}

test "an example and Back keep the music's place, as an edit does" {
  tab = open_with(thirty_five_cycles)
  go_to(tab, "24")
  tab.click("Play")
  wait(300ms)
  tab.click("Nesting dolls")
  wait(300ms)
  expect tab.texts(css(".summary h2")) == ["Repeats every 8 cycles"]
  expect cycles_playing(tab) == ["8"]
  tab.back()
  wait(300ms)
  expect tab.value("Pattern") == thirty_five_cycles
  expect cycles_playing(tab) == ["8"] and tab.is_visible("Cycles 1 to 16")
}

test "a change in the last moment of a repeat doesn't lose the music's place" {
  tab = open_with("<a b>")
  tab.click("Play")

  // By now, the sounds that are being booked are those of cycle 1 again.
  wait(4.06s)
  expect cycles_playing(tab) == ["2"]
  tab.type("Pattern", "<a b c d e>")
  wait(500ms)
  expect cycles_playing(tab) == ["3"] and words_sounding(tab) == ["c"]
}

test "a held piece goes on sounding in the text, but doesn't flash as a hit does" {
  tab = open_with("a/2")
  tab.click("Play")
  wait(500ms)
  expect words_sounding(tab) == ["a"] and tab.count(css(".flash")) == 1
  wait(2s)
  expect words_sounding(tab) == ["a"] and tab.count(css(".flash")) == 0
}

test "at half a cycle a second, a quarter of a cycle is half a second" {
  span = whole_cycle.step(1, 1, 8) else panic("nothing is cut")
  piece = Piece { name: "c4", source: Source { from: 0, to: 2 }, span }
  cue = cue_for(Passed { piece, distance: 0.25 }, 0.5)
  expect cue == Cue { voice: voice_for("c4", 0.25), seconds: 0.5 }
}

test "a note that's cut rings for its full length" {
  piece = Piece { name: "c4", source: Source { from: 0, to: 2 }, span: whole_cycle.stretched(0, 3) }
  expect cue_for(Passed { piece, distance: 0.0 }, 4.0).voice == voice_for("c4", 0.75)
}

// Where the playhead is drawn, in cycles from the start of cycle 1.
fn place_playing(tab: BrowserTab) -> F64 {
  track = tab.bounding_box(css(".track:has(.playhead)"))
  number = cycles_playing(tab)[0].to_float() else panic("a row has a number")
  number - 1.0 + (tab.bounding_box(css(".playhead")).x - track.x) / track.width
}

fn cycles_showing(tab: BrowserTab) -> List<Int> {
  tab.texts(css(".rows > .cycle .number")).filter_map(number => (try number.to_int()) - 1)
}

// Whether two places are about the same, in something that goes round every `lap` cycles.
fn is_near(place: F64, other: F64, lap: Int) -> Bool {
  laps = (place - other) / F64(lap)
  (laps - laps.round()).abs() * F64(lap) < 0.05
}

type Deed = play_afresh | go_to_a_cycle | turn_the_page | change_the_line | maybe_stop

test "whatever someone does, in any order, the music is where they'd look for it" {
  set_time_limit(2m)

  // Each has its repeat length. The last is busy enough to have fewer rows on a page.
  lines = [
    (Text(thirty_five_cycles), 35), ("{thirty_five_cycles} ", 35), ("<a b c d e>", 5),
    ("<a!52 b>", 53), ("<a!19 b> ~*100", 20),
  ]

  var dice = random.new(1), lap = 35, mark: Int? = none, is_on = false, checked = Set<Deed>()
  tab = open_with(thirty_five_cycles)
  tab.type("Tempo", "60")
  for _ in 0..70 {
    showing = cycles_showing(tab)
    before = if is_on { place_playing(tab) } else { 0.0 }

    // This is where the playhead should go on from. After a jump, it waits for the sound.
    var from = before
    deed = Deed.all[dice.below(Deed.all.size)]
    match deed {
      :play_afresh => {
        if is_on { tab.click("Stop") }
        tab.click("Play")
        from =
          F64(if mark is some(cycle) and showing.has(cycle) { cycle } else { showing[0] }) - latency
        is_on = true
      }
      :go_to_a_cycle if tab.is_visible("Go") => {
        cycle = dice.below(80)
        go_to(tab, "{cycle + 1}")
        (mark, from) = (cycle % lap, F64(cycle % lap) - latency)
      }
      :turn_the_page if tab.is_visible("Go") => {
        tab.click(if showing.has(lap - 1) { "Earlier cycles" } else { "Later cycles" })
        top = cycles_showing(tab)[0]
        expect not showing.has(top)
        booked_phase = before + latency - (before + latency).floor()
        from = F64(top) + booked_phase - latency
      }
      :change_the_line => {
        (line, length) = lines[dice.below(lines.size)]
        tab.press_in("Pattern", "control+a")
        tab.paste("Pattern", line)
        (lap, mark) = (length, none)
        expect is_on or cycles_showing(tab)[0] == 0
      }
      :maybe_stop if is_on and dice.below(2) == 0 => {
        tab.click("Stop")
        is_on = false
      }
      else => {}
    }

    wait(300ms)
    if is_on {
      expect is_near(place_playing(tab), from + 0.3, lap)
      checked.add(deed)
    } else {
      expect cycles_playing(tab) == []
    }
  }

  expect checked.size == Deed.all.size
}
