// Moving through a repeat that's too long to draw at once.
import icons { Icon }
import ./count { Count }
import ./score { Score }
import ./session

pub view Pager(score: Score) {
  var wanted = ""
  var answer = ""

  fn turn_to(cycle: Count) {
    @answer = ""
    session.turn_to(cycle)
  }

  fn go() {
    cycle = Count.read(@wanted)?.minus(Count(1)) else {
      @answer = "Give a cycle’s number, from 1 up."
      return
    }

    session.go_to_cycle(cycle)
    Window.scroll_into_view("marked-cycle")
    same = score.wrapped(cycle)
    @answer = if same == cycle {
      ""
    } else {
      "Cycle {cycle.ordinal()} sounds the same as cycle {same.ordinal()}."
    }
  }

  first = session.first_cycle
  after = first.plus(session.rows.size)

  <form class="pager" on.submit={go()}>
    <button
      type="button"
      class="icon"
      aria-label="Earlier cycles"
      disabled={first.is_zero()}
      on.click={turn_to(session.first_cycle.minus(Count(1)) else return)}
    >
      <Icon name={icons.chevron_left}/>
    </button>
    <button
      type="button"
      class="icon"
      aria-label="Later cycles"
      disabled={after == score.repeat.length}
      on.click={turn_to(after)}
    >
      <Icon name={icons.chevron_right}/>
    </button>
    <span class="range">
      if session.rows.size == 1 {
        "Cycle {first.ordinal()}"
      } else {
        "Cycles {first.ordinal()} to {after.with_commas()}"
      }
    </span>
    <input
      aria-label="Go to cycle"
      placeholder="Go to cycle"
      inputmode="numeric"
      value={edit @wanted}
    />
    <button>"Go"</button>
    <p role="status">{@answer}</p>
  </form>
}
