// An explanation's rungs as a ladder of bars. Each bar is a close-up of the lit cell in the one
// above, except that a slowed step is drawn whole, straight under its parts.
import ./bar { Bar }
import ./rung { Rung }
import ./session

pub view Ladder(text: Str, rungs: [Rung]) {
  <ol class="ladder">
    for i, rung in rungs key i {
      <li
        style.--left="{rung.bar.left}%"
        style.--width="{rung.bar.width}%"
        tabindex="0"
        on.pointerenter={session.point_at(rung.source)}
        on.pointerleave={session.point_at(none)}
        on.focus={session.point_at(rung.source)}
        on.blur={session.point_at(none)}
      >
        <p class="says"><strong>{rung.title}</strong> " " <span>{rung.effect}</span></p>
        <code>{rung.source.text_in(text)}</code>
        <div class="bar" class.options={rung.kind == :selection} aria-hidden="true">
          <Cells bar={rung.bar}/>
        </div>
        if i < rungs.size - 1 {
          <div class="funnel" class.straight={rung.kind == :slowing}></div>
        }
      </li>
    }
  </ol>
}

view Cells(bar: Bar) {
  if bar.cells is some(cells) {
    for i, cell in cells key i {
      <span class="cell" class.lit={cell.is_lit} style.--share="{cell.width}%">{cell.label}</span>
    }
  } else {
    <span class="cell lit lone"></span>
  }
}
