// A piece's trail, put into words and bars.
import ./bar { Bar, Option }
import ./node { Source }
import ./spread { hit_count }
import ./trail { Level }

// With more repeats or parts than this, a cell has no room for its number.
const most_numbered_cells = 12

// Whether a rung's cells divide its time, each have all of it, or are the parts of a slowed step.
pub type Kind = division | selection | slowing

// One line of an explanation, about the text in `source`.
pub data Rung { source: Source, kind: Kind, title: Text, effect: Text, bar: Bar }

pub fn level_rung(level: Level, text: Str) -> Rung {
  bar = Bar { options: options(level, text), lit: level.cell }
  Rung {
    source: level.node.source,
    kind: match level.node.shape {
      :layers(_) | :alternation(_) => :selection
      :slow(_, _) => :slowing
      else => :division
    },
    title: title(level, bar.lit_in_words()),
    effect: effect(level),
    bar,
  }
}

fn options(level: Level, text: Str) -> List<Option> {
  match level.node.shape {
    :sound(_) | :rest => panic("a trail ends above its sound or rest")
    :layers(layers) => layers.map(layer => Option { label: layer.source.text_in(text) })
    :sequence(steps) | :alternation(steps) => List.filled_by(steps.nodes.size, i => Option {
      label: steps.nodes[i].source.text_in(text),
      weight: steps.portions[i].weight,
      copies: steps.portions[i].copies,
    })
    :repeat(_, _) => numbered(level.node.division(level.turn))
    :slow(_, parts) => numbered(parts)
    :spread(_, slots) => slots.map(is_hit => Option { label: if is_hit { "●" } else { "·" } })
  }
}

fn numbered(count: Size) -> List<Option> {
  if count > most_numbered_cells { return List.filled(count, Option { label: "●" }) }
  List.filled_by(count, i => Option { label: "{i + 1}" })
}

fn title(level: Level, place: Str) -> Text {
  position = level.cell.position
  match level.node.shape {
    :layers(_) => "Layer {place}"
    :alternation(_) => "Choice {place}"
    :repeat(_, _) => "Repeat {place}"
    :slow(_, _) => "Part {place}"
    :spread(_, slots) if slots[position] =>
      "Slot {place}, hit {hit_count(slots[..position]) + 1} of {hit_count(slots)}"
    :spread(_, _) => "Slot {place}, left empty"
    else => "Step {place}"
  }
}

fn effect(level: Level) -> Text {
  span = level.span
  match level.node.shape {
    :layers(_) => "all play at once"
    :alternation(_) => "on this bracket’s turn {level.turn.ordinal()}"
    :slow(_, _) => "stretched over {span.start()} to {span.end()}"
    else => "{span.start()} to {span.end()}{if span.is_cut() { ", once cut" } else { "" }}"
  }
}
