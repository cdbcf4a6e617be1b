.examples {
  display: flex;
  align-items: center;
  gap: 0.15rem;
  overflow-x: auto;
  white-space: nowrap;
  scrollbar-width: none;
}

.examples span { margin-right: 0.3rem; color: var(--faint); font-size: 0.85rem }
.examples button { flex: none; outline-offset: -2px }
.examples button[aria-current="true"] { background: var(--rest); color: var(--accent-color) }

.guide { margin-top: 3rem; padding-top: 1.4rem; border-top: 1px solid var(--line) }
h2 { margin: 0 0 1rem; font-size: 1.1rem }

dl {
  display: grid;
  grid-template-columns: repeat(auto-fill, minmax(15rem, 1fr));
  gap: 1.4rem 2rem;
  margin: 0;
}

dt { color: var(--ink); font-weight: 600 }
dd { margin: 0; color: var(--faint) }

dd button {
  display: block;
  margin: 0.35rem 0;
  padding: 0.3rem 0.6rem;
  border-radius: 6px;
  background: var(--rest);
  color: var(--accent-color);
  font: 0.95rem var(--mono);
  cursor: pointer;
}

dd button:hover { background: var(--line-strong) }
