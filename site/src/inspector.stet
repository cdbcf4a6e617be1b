// The panel that explains the selected piece.
import icons { Icon }
import ./explanation { Explanation }
import ./ladder { Ladder }
import ./score { Score }
import ./session
import ./sums { length_as_divisions, start_as_sum }

pub view Inspector(score: Score) {
  <aside
    class="inspector"
    class.picked={session.picked is not none}
    aria-label="Why it falls there"
  >
    if session.explanation is some(explanation) {
      <Explained score={score} explanation={explanation}/>
    } else {
      <p class="hint">"These cycles are silent. Click a rest to see what placed it."</p>
    }
  </aside>
}

view Explained(score: Score, explanation: Explanation) {
  Explanation { cycle, piece, levels, rungs, companions } = explanation

  <div
    class="explained"
    class.rest={piece.name is none}
    style.--hue={score.hue(piece.name else "") else 0}
  >
    <header>
      <h2>
        <b>{piece.name else "Rest"}</b>
        "{if piece.is_held() { " held" } else { "" }} in cycle {cycle.ordinal()}"
      </h2>
      if session.picked is none {
        <p class="hint">"Click any other hit"</p>
      } else {
        <button class="ghost icon close" aria-label="Close" on.click={session.pick(none)}>
          <Icon name={icons.x}/>
        </button>
      }
    </header>
    <dl class="times">
      <div><dt>"Starts"</dt><dd>"{piece.span.start()}"</dd></div>
      <div><dt>"Lasts"</dt><dd>"{piece.span.length()}"</dd></div>
      <div><dt>"Ends"</dt><dd>"{piece.span.end()}"</dd></div>
      if piece.name is not none and piece.span.is_cut() {
        <div><dt>"Full length"</dt><dd>"{piece.span.full_length()}"</dd></div>
      }
    </dl>
    <Ladder text={score.pattern.text} rungs={rungs}/>
    <ul class="notes">
      if piece.is_held() {
        <li>"It goes on from an earlier part, and isn’t struck again."</li>
      }
      if levels.is_empty() { <li>"Nothing divides the cycle, so this has all of it."</li> }
      if start_as_sum(levels) is some(sum) { <li>"Its start is " <code>{sum}</code></li> }
      if length_as_divisions(levels) is some(divisions) {
        <li>
          if piece.span.is_cut() { "Uncut, its length is " } else { "Its length is " }
          <code>{divisions}</code>
        </li>
      }
      if not companions.is_empty() {
        <li>"It coincides with " <code>{companions.join(", ")}</code></li>
      }
    </ul>
  </div>
}
