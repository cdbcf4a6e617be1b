.editor {
  display: grid;
  min-width: 0;
  border: 1px solid var(--line-strong);
  border-radius: 12px;
  background: var(--panel);
}

.editor:focus-within { border-color: var(--accent-color); box-shadow: 0 0 0 1px var(--accent-color) }
.editor.wrong { border-color: var(--wrong); box-shadow: 0 0 0 1px var(--wrong) }

textarea {
  padding: 0.9rem 1.1rem;
  font: 500 clamp(1.05rem, 2.2vw, 1.6rem) / 1.5 var(--mono);
}

.mistake { min-height: 1.5rem; margin: 0.35rem 0 0; color: var(--faint) }
.mistake strong { color: var(--wrong); font-weight: 600 }
