// A piece's trail as a ladder of bars. Each bar is a close-up of the lit cell in the one above,
// except that a slowed step is drawn whole, straight under its parts.
import ./session
import ./trail { Level }

// With more cells than this, only the lit one is drawn.
const most_cells = 24
const most_numbered_cells = 12

pub view Ladder(text: Str, levels: [Level]) {
  <ol class="ladder">
    for i, level in levels key i {
      <li
        style.--left="{percent(level, level.cell.first_share)}%"
        style.--width="{percent(level, level.cell.weight)}%"
        tabindex="0"
        on.pointerenter={session.point_at(level.node.source)}
        on.pointerleave={session.point_at(none)}
        on.focus={session.point_at(level.node.source)}
        on.blur={session.point_at(none)}
      >
        <p class="says"><strong>{level.title()}</strong> " " <span>{level.effect()}</span></p>
        <code>{level.node.source.text_in(text)}</code>
        <Bar text={text} level={level}/>
        if i < levels.size - 1 {
          <div class="funnel" class.straight={level.node.shape is :slow(_, _)}></div>
        }
      </li>
    }
  </ol>
}

view Bar(text: Str, level: Level) {
  <div
    class="bar"
    class.options={level.node.shape is :layers(_) | :alternation(_)}
    aria-hidden="true"
  >
    if level.option_count() > most_cells {
      <span class="cell lit lone"></span>
    } else {
      for cell in level.options() key cell.first_share {
        <span
          class="cell"
          class.lit={cell == level.cell}
          style.--share="{percent(level, cell.weight)}%"
        >
          {cell_text(text, level, cell.position)}
        </span>
      }
    }
  </div>
}

fn percent(level: Level, shares: Int) -> F64 { 100.0 * F64(shares) / F64(level.share_count()) }

fn cell_text(text: Str, level: Level, position: Int) -> Text {
  match level.node.shape {
    :layers(layers) => layers[position].source.text_in(text)
    :sequence(steps) | :alternation(steps) => steps.nodes[position].source.text_in(text)
    :repeat(_, _) | :slow(_, _) if level.option_count() <= most_numbered_cells => "{position + 1}"
    :repeat(_, _) | :slow(_, _) => "●"
    :spread(_, slots) if slots[position] => "●"
    else => "·"
  }
}
