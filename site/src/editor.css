.editor {
  display: grid;
  min-width: 0;
  border: 1px solid var(--line-strong);
  border-radius: 12px;
  background: var(--panel);
}

.editor:focus-within {
  border-color: var(--accent-color);
  box-shadow: 0 0 0 1px var(--accent-color);
}

.editor.wrong { border-color: var(--wrong); box-shadow: 0 0 0 1px var(--wrong) }

/* The two must wrap at the same places, so everything that affects that is set for both. */
.colored, textarea {
  grid-area: 1 / 1;
  min-width: 0;
  min-height: 0;
  max-height: none;
  margin: 0;
  padding: 0.7rem 1.1rem;
  border: 0;
  font: 500 clamp(1.05rem, 2.2vw, 1.6rem) / 1.5 var(--mono);
  font-variant-ligatures: none;
  letter-spacing: 0;
  overflow-wrap: anywhere;
  white-space: pre-wrap;
}

textarea {
  position: relative;
  height: 100%;
  overflow: hidden;
  outline: 0;
  background: none;
  box-shadow: none;
  color: transparent;
  caret-color: var(--ink);
  field-sizing: fixed;
  resize: none;
}

textarea::selection { background: #fff3; color: transparent }

.colored { color: #8d887c }
.wrong .colored { color: var(--ink) }
.sound { --tint: oklch(0.82 0.15 var(--hue)); color: var(--tint) }

.placing {
  color: var(--accent-color);
  text-shadow: 0 0 0.6em color-mix(in oklab, var(--accent-color) 60%, transparent);
}

.pointed { background: #ffffff24 }
.chosen { border-radius: 4px; background: var(--tint, var(--faint)); color: var(--ground) }
.sounding { border-radius: 4px; box-shadow: 0 0 0 2px var(--tint) }

.faulty {
  background: color-mix(in oklab, var(--wrong) 25%, transparent);
  box-shadow: 0 2px var(--wrong);
  color: var(--wrong);
}

.mistake { grid-column: 2; min-height: 1.5rem; margin: 0.3rem 0 0; color: var(--faint) }
.mistake strong { color: var(--wrong); font-weight: 600 }

/* Forced colors would drop the marks, and make the field's own text cover the copy beneath it. */
@media (forced-colors: active) {
  .editor:focus-within { outline: 2px solid Highlight }
  .editor.wrong { border-style: dashed }

  .colored, textarea { forced-color-adjust: none }
  textarea { caret-color: CanvasText }
  textarea::placeholder { color: GrayText }
  textarea::selection { background: Highlight; color: HighlightText }

  .colored, .wrong .colored, .sound { color: CanvasText }
  .pointed { background: none; box-shadow: 0 2px Canvas, 0 5px CanvasText }
  .placing { background: Highlight; color: HighlightText; text-shadow: none }
  .chosen, .faulty { background: CanvasText; color: Canvas }
  .faulty { box-shadow: none }
  .sounding { outline: 2px solid CanvasText; outline-offset: 1px }
  .sounding:not(.pointed) { box-shadow: none }
}
