// The page's frame.
import icons { Icon }
import site
import widgets/shortcuts
import widgets/toasts
import widgets/tooltips
import ./count { Count }
import ./editor { Editor }
import ./guide { Examples, Guide }
import ./inspector { Inspector }
import ./link
import ./pager { Pager }
import ./player
import ./rows { Rows }
import ./score { Score }
import ./session
import ./summary { Summary }
import ./transport { PlayButton, Tempo }

// The built site works from any folder.
const config = site.Config { base: "./" }

type Shortcut = play_or_stop

const commands = [
  shortcuts.Command { id: Shortcut.play_or_stop, label: "Play or stop", keys: "mod+enter" },
]

view Page() {
  var listener = shortcuts.Listener()

  <main
    class="page dark"
    on.keydown={
      if @listener.press(event, commands) is some(:play_or_stop) { player.play_or_stop() }
    }
  >
    <header class="masthead">
      <h1>"Rhythm Pattern " <span>"Unfolded"</span></h1>
      <p>"Paste a live-coded line, and see exactly where each sound falls and why."</p>
      <button class="ghost small" on.click={link.copy_link()}>
        <Icon name={icons.link}/>"Copy link"
      </button>
    </header>
    <div class="desk">
      <PlayButton/>
      <Editor/>
    </div>
    <div class="choices"><Examples/><Tempo/></div>
    if session.score is some(score) {
      <Unfolded score={score}/>
    } else {
      <p class="nothing">"Type a few sounds with spaces between them, such as bd hh sn hh."</p>
    }
    <Guide/>
    <toasts.ToastList/>
    <tooltips.Tooltips/>
  </main>
}

view Unfolded(score: Score) {
  is_paged = Count(score.rows_per_page()).is_less_than(score.repeat.length)

  <div class="unfolded" class.stale={session.mistake is not none}>
    <section aria-label="Cycles">
      <Summary score={score}/>
      if is_paged { <Pager score={score} key={score.pattern.text}/> }
      <Rows score={score}/>
      <p class="legend">
        "Times are fractions of a cycle. "
        if score.lanes.count > 1 { "A ◆ marks where layers coincide. " }
        if session.rows.any(row => row.pieces.any(piece => piece.is_held())) {
          "A striped piece is held, and isn’t struck again. "
        }
        <span class="wide-only">"The arrow keys move from a clicked hit to its neighbors."</span>
      </p>
    </section>
    <Inspector score={score}/>
  </div>
}
