// The field that a pattern is typed or pasted into.
import ./session

pub view Editor() {
  <div class="editor" class.wrong={session.mistake is not none}>
    <textarea
      id="pattern"
      aria-label="Pattern"
      aria-describedby="mistake"
      aria-invalid={session.mistake is not none}
      placeholder="Paste a pattern"
      rows="1"
      spellcheck="false"
      autocapitalize="off"
      autocomplete="off"
      value={session.text}
      on.input={session.set_text(value)}
    ></textarea>
  </div>
  <p id="mistake" class="mistake" role="status">
    if session.mistake is some(mistake) {
      <strong>{mistake.problem.message()}</strong>
      if session.score is not none { " The last pattern that made sense is still below." }
    }
  </p>
}
