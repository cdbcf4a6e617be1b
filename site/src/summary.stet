// When the pattern repeats, and which brackets decide that.
import ./player
import ./playing_time { playing_time }
import ./repeat { Repeat }
import ./score { Score }
import ./session
import ./wheel { wheels }

const most_wheels_listed = 8

pub view Summary(score: Score) {
  live all_wheels = wheels(score.pattern.root)

  length = score.repeat.length

  <div class="summary">
    <h2>
      "Repeats every "
      <strong>
        if length.to_int() == 1 { "cycle" } else { "{length.with_commas()} cycles" }
      </strong>
    </h2>
    <p class="time">"{playing_time(length, player.cycles_a_minute)} at this tempo"</p>
    if caveat(score.repeat) is some(words) { <p class="caveat">{words}</p> }
    if not @all_wheels.is_empty() {
      <ul aria-label="How often each alternation, slowed step or star’s list comes round">
        for i, wheel in @all_wheels[..min(@all_wheels.size, most_wheels_listed)] key i {
          <li
            tabindex="0"
            on.pointerenter={session.point_at(wheel.source)}
            on.pointerleave={session.point_at(none)}
            on.focus={session.point_at(wheel.source)}
            on.blur={session.point_at(none)}
          >
            <code>{wheel.source.text_in(score.pattern.text)}</code>
            " every {wheel.cycles.with_commas()}"
          </li>
        }
        if @all_wheels.size > most_wheels_listed {
          <li>"and {@all_wheels.size - most_wheels_listed} more"</li>
        }
      </ul>
    }
  </div>
}

fn caveat(repeat: Repeat) -> Text? {
  if not repeat.is_shortest {
    return "The repeat is certain, but there are too many cycles to rule out a shorter one as well."
  }

  if repeat.length == repeat.brackets_period { return none }
  "The brackets take {repeat.brackets_period.with_commas()} cycles to line up, but the sounds are back sooner."
}
