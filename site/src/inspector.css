.inspector {
  position: sticky;
  top: 1rem;
  max-height: calc(100dvh - 2rem);
  padding: 1rem 1.1rem;
  overflow-y: auto;
  border: 1px solid var(--line);
  border-radius: 12px;
  background: var(--panel);
}

.explained { --tint: oklch(0.82 0.15 var(--hue)) }
.explained.rest { --tint: var(--faint) }

header {
  display: flex;
  align-items: center;
  justify-content: space-between;
  gap: 0.6rem;
  min-height: 2.3rem;
}

h2 { margin: 0; color: var(--faint); font-size: 1rem; font-weight: 400; overflow-wrap: anywhere }

h2 b {
  padding: 0.15rem 0.5rem;
  border-radius: 6px;
  background: var(--tint);
  color: var(--ground);
  font: 700 1.1rem var(--mono);
}

.hint { margin: 0; color: var(--faint); font-size: 0.8rem }
.close { display: none; flex: none }

.times { display: flex; flex-wrap: wrap; gap: 0.3rem 1.6rem; margin: 0.7rem 0 0.9rem }
dt { color: var(--faint); font-size: 0.75rem; font-weight: 400 }
dd { margin: 0; font: 600 1.3rem var(--mono); overflow-wrap: anywhere }

.notes { margin: 0.9rem 0 0; padding: 0; color: var(--faint); font-size: 0.85rem; list-style: none }
.notes li { margin: 0.2rem 0; overflow-wrap: anywhere }
code { padding: 0; background: none; color: var(--ink); font: 0.85rem var(--mono) }

/* With no room beside the rows, a picked hit is explained in a sheet along the bottom. */
@media (width < 56rem) {
  .inspector { position: static; max-height: none }
  .close { display: inline-flex }

  .inspector.picked {
    position: fixed;
    inset: auto 0 0;
    z-index: 5;
    max-height: 52dvh;
    border-color: var(--line-strong);
    border-radius: 14px 14px 0 0;
    box-shadow: 0 -12px 32px #000a;
  }
}
