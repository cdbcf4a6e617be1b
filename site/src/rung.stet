// A piece's trail, put into words and bars.
import ./bar { Bar, Option }
import ./count { Count }
import ./node { Source }
import ./spread { hit_count }
import ./star { Pick, Star }
import ./steps { Cell }
import ./trail { Level }

// With more repeats or parts than this, a cell has no room for its number.
const most_numbered_cells = 12

// Whether a rung's cells divide its time, each have all of it, or are the parts of a slowed step.
pub type Kind = division | selection | slowing

// One line of an explanation, about the text in `source`. Its `signs` are the stretches of that
// text to light up.
pub data Rung {
  source: Source,
  signs: List<Source>,
  kind: Kind,
  title: Text,
  effect: Text,
  bar: Bar,
}

// A level has one rung, and a star's list has another above that.
pub fn rungs_of(level: Level, text: Str) -> List<Rung> {
  own = level_rung(level, text)
  if level.node.shape is :repeat(repeated, star) and star.list is some(list) {
    just_the_star = Source { from: repeated.source.to, to: list.from }
    return [list_rung(star, list, level.turn), Rung { ..own, signs: [just_the_star] }]
  }

  [own]
}

// The number that a star took. Its signs are the list's brackets and just that number.
fn list_rung(star: Star, list: Source, turn: Count) -> Rung {
  Pick { position, copy_number, place, times } = star.pick(turn)
  numbers = star.entries.map(entry => Option { label: "{entry.times}", copies: entry.copies })
  bar = Bar(numbers, Cell { position, copy_number, first_share: place, weight: 1 })
  Rung {
    source: list,
    signs: [
      Source { from: list.from, to: list.from + 1 },
      star.entries[position].source,
      Source { from: list.to - 1, to: list.to },
    ],
    kind: :selection,
    title: "Number {bar.caption}",
    effect: "picks {times} on this star’s turn {turn.ordinal()}",
    bar,
  }
}

fn level_rung(level: Level, text: Str) -> Rung {
  bar = Bar(options(level, text), level.cell)
  Rung {
    source: level.node.source,
    signs: signs(level),
    kind: match level.node.shape {
      :layers(_) | :alternation(_) => :selection
      :slow(_, _) => :slowing
      else => :division
    },
    title: title(level, bar.caption),
    effect: effect(level),
    bar,
  }
}

// The text that belongs to the level itself, and not to what's inside it: its brackets, commas,
// star, slash and numbers, and the weight and copies of the step that it leads to.
fn signs(level: Level) -> List<Source> {
  var found = List<Source>(), from = level.node.source.from
  for position, child in level.node.children() {
    found.push(Source { from, to: child.source.from })
    from = match level.node.shape {
      :sequence(steps) | :alternation(steps) if position != level.cell.position =>
        steps.portions[position].source.to
      else => child.source.to
    }
  }

  found.push(Source { from, to: level.node.source.to })
  found
}

fn options(level: Level, text: Str) -> List<Option> {
  match level.node.shape {
    :sound(_) | :rest => panic("a trail ends above its sound or rest")
    :layers(layers) => layers.map(layer => Option { label: layer.source.text_in(text) })
    :sequence(steps) | :alternation(steps) => List.filled_by(steps.nodes.size, i => Option {
      label: steps.nodes[i].source.text_in(text),
      weight: steps.portions[i].weight,
      copies: steps.portions[i].copies,
    })
    :repeat(_, _) => numbered(level.node.division(level.turn))
    :slow(_, parts) => numbered(parts)
    :spread(_, slots) => slots.map(is_hit => Option { label: if is_hit { "●" } else { "·" } })
  }
}

fn numbered(count: Size) -> List<Option> {
  if count > most_numbered_cells { return List.filled(count, Option { label: "●" }) }
  List.filled_by(count, i => Option { label: "{i + 1}" })
}

fn title(level: Level, place: Str) -> Text {
  position = level.cell.position
  match level.node.shape {
    :layers(_) => "Layer {place}"
    :alternation(_) => "Choice {place}"
    :repeat(_, _) => "Repeat {place}"
    :slow(_, _) => "Part {place}"
    :spread(_, slots) if slots[position] =>
      "Slot {place}, hit {hit_count(slots[..position]) + 1} of {hit_count(slots)}"
    :spread(_, _) => "Slot {place}, left empty"
    else => "Step {place}"
  }
}

fn effect(level: Level) -> Text {
  span = level.span
  match level.node.shape {
    :layers(_) => "all play at once"
    :alternation(_) => "on this bracket’s turn {level.turn.ordinal()}"
    :slow(_, _) => "stretched over {span.start()} to {span.end()}"
    else => "{span.start()} to {span.end()}{if span.is_cut() { ", once cut" } else { "" }}"
  }
}
