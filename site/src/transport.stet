// The controls for playing.
import icons { Icon }
import ./player
import ./session

pub view PlayButton() {
  label = if player.is_playing { "Stop" } else { "Play" }

  <button
    class="primary play"
    aria-label={label}
    data-tip={label}
    data-tip-keys="Ctrl+Enter"
    disabled={session.score is none}
    on.click={player.play_or_stop()}
  >
    <Icon name={if player.is_playing { icons.square } else { icons.play }}/>
  </button>
}

pub view Tempo() {
  <div class="tempo">
    <input
      type="range"
      aria-label="Tempo"
      min="6"
      max="90"
      value={player.cycles_a_minute}
      on.input={player.set_tempo(value)}
    />
    <span>"{player.cycles_a_minute} cycles a minute"</span>
  </div>
}
