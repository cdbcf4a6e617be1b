// The field that a pattern is typed or pasted into. Its own text is invisible, and a colored copy
// lies exactly beneath it.
import ./link
import ./node { Source }
import ./pattern { longest_text }
import ./player
import ./session
import ./token { Token, tokens }

pub view Editor() {
  <div class="editor" class.wrong={session.mistake is not none}>
    // A whole file that's pasted by accident would take seconds to color.
    if session.text.size > longest_text {
      <div class="colored" aria-hidden="true">"{session.text} "</div>
    } else {
      <ColoredText/>
    }
    <textarea
      id="pattern"
      aria-label="Pattern"
      aria-describedby="mistake"
      aria-invalid={session.mistake is not none}
      placeholder="Paste a pattern"
      rows="1"
      spellcheck="false"
      autocapitalize="off"
      autocomplete="off"
      value={session.text}
      on.input={link.type_pattern(value)}
    ></textarea>
  </div>
  <p id="mistake" class="mistake" role="status">
    if session.mistake is some(mistake) {
      <strong>{mistake.problem.message()}</strong>
      if session.score is not none { " The last pattern that made sense is still below." }
    }
  </p>
}

view ColoredText() {
  // These are places in the last good text, so they're left out while this one has a mistake.
  live explanation = if session.mistake is none { session.explanation } else { none }
  live signs = (@explanation?.rungs else []).flat_map(rung => rung.signs)
  live pointed_at = if session.mistake is none { session.pointed_at } else { none }
  live sounding: List<Source> = if session.mistake is none {
    player.sounding.map(hit => hit.source)
  } else {
    []
  }

  wrong = session.mistake?.source

  <div class="colored" aria-hidden="true">
    for i, token in tokens(session.text) key i {
      hue = session.score?.hue(token.text)
      <span
        class.sound={hue is not none}
        class.chosen={@explanation?.piece.source == token.source}
        class.placing={
          not token.text.is_blank() and @signs.any(sign => sign.encloses(token.source))
        }
        class.pointed={is_in(token, @pointed_at)}
        class.sounding={@sounding.has(token.source)}
        class.faulty={is_in(token, wrong)}
        style.--hue={hue else 0}
      >
        {token.text}
      </span>
    }
    // This marks a mistake at the very end, and gives a last empty line its height.
    <span class.faulty={wrong?.from == session.text.size}>" "</span>
  </div>
}

fn is_in(token: Token, source: Source?) -> Bool { source?.encloses(token.source) else false }
