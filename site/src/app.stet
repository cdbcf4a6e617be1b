// The page's frame.
import site
import ./editor { Editor }
import ./rows { Rows }
import ./session

// The built site works from any folder.
const config = site.Config { base: "./" }

view Page() {
  <main class="page dark">
    <header class="masthead">
      <h1>"Rhythm Pattern " <span>"Unfolded"</span></h1>
      <p>"Paste a live-coded line, and see exactly where each sound falls and why."</p>
    </header>
    <Editor/>
    if session.score is some(score) {
      <div class="sheet" class.stale={session.mistake is not none}><Rows score={score}/></div>
    } else {
      <p class="nothing">"Type a few sounds with spaces between them, such as bd hh sn hh."</p>
    }
  </main>
}
