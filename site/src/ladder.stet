// A piece's trail as a ladder of bars. Each bar is a close-up of the lit cell in the one above,
// except that a slowed step is drawn whole, straight under its parts.
import ./bar { Bar }
import ./count { Count }
import ./node { Source }
import ./rung { Kind, level_rung }
import ./session
import ./star { Star }
import ./trail { Level }

// With more cells than this, only the lit one is drawn.
const most_cells = 24

pub view Ladder(text: Str, levels: [Level]) {
  <ol class="ladder">
    for i, level in levels key i {
      if level.node.shape is :repeat(_, star) and star.list is some(list) {
        <Picking text={text} star={star} list={list} turn={level.turn}/>
      }
      rung = level_rung(level, text)
      <Rung
        text={text}
        source={rung.source}
        title={rung.title}
        effect={rung.effect}
        left={rung.bar.percent(rung.bar.lit.first_share)}
        width={rung.bar.percent(rung.bar.lit.weight)}
      >
        <Cells bar={rung.bar} kind={rung.kind}/>
        if i < levels.size - 1 {
          <div class="funnel" class.straight={rung.kind == :slowing}></div>
        }
      </Rung>
    }
  </ol>
}

// `left` and `width` place the lit cell, in percent.
view Rung(
  text: Str,
  source: Source,
  title: Str,
  effect: Str,
  left: F64,
  width: F64,
  children: view(),
) {
  <li
    style.--left="{left}%"
    style.--width="{width}%"
    tabindex="0"
    on.pointerenter={session.point_at(source)}
    on.pointerleave={session.point_at(none)}
    on.focus={session.point_at(source)}
    on.blur={session.point_at(none)}
  >
    <p class="says"><strong>{title}</strong> " " <span>{effect}</span></p>
    <code>{source.text_in(text)}</code>
    children()
  </li>
}

// The number that a star took from its list, which has a rung of its own above the repeats.
view Picking(text: Str, star: Star, list: Source, turn: Count) {
  (pick, count) = (star.pick(turn), star.turns_in_a_lap())
  width = 100.0 / F64(count)

  <Rung
    text={text}
    source={list}
    title={star.title(pick)}
    effect="picks {pick.times} on this star’s turn {turn.ordinal()}"
    left={width * F64(pick.place)}
    width={width}
  >
    <div class="bar options" aria-hidden="true">
      if count > most_cells {
        <span class="cell lit lone"></span>
      } else {
        for place in 0..count {
          <span class="cell" class.lit={place == pick.place} style.--share="{width}%">
            "{star.pick_at(place).times}"
          </span>
        }
      }
    </div>
    <div class="funnel"></div>
  </Rung>
}

view Cells(bar: Bar, kind: Kind) {
  <div class="bar" class.options={kind == :selection} aria-hidden="true">
    if bar.cells() is some(cells) {
      for cell in cells key cell.first_share {
        <span class="cell" class.lit={cell == bar.lit} style.--share="{bar.percent(cell.weight)}%">
          {bar.options[cell.position].label}
        </span>
      }
    } else {
      <span class="cell lit lone"></span>
    }
  </div>
}
