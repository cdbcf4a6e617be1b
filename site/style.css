@import "stet/look";

@palette { color: #d7f75b; gray: warm }

/* The page is always dark, like the rooms that these patterns are played in. */
:root {
  color-scheme: dark;
  --mono: ui-monospace, "SF Mono", Menlo, Consolas, "DejaVu Sans Mono", monospace;
  --ground: #100f0d;
  --panel: #1a1916;
  --rest: #24221e;
  --line: #2e2c27;
  --line-strong: #4d4a42;
  --faint: #a39e91;
  --ink: #f4f1e8;
  --accent-color: #d7f75b;
  --wrong: #ff8a7a;
}

body { background: var(--ground); color: var(--ink) }

.page {
  background: none;
  max-width: 84rem;
  margin: 0 auto;
  padding: 1.5rem clamp(1rem, 3vw, 2.5rem) 4rem;
}

.masthead {
  display: flex;
  flex-wrap: wrap;
  align-items: baseline;
  gap: 0.2rem 1.2rem;
  margin-bottom: 1.1rem;
}

.masthead h1 { margin: 0; font-size: 1.45rem; letter-spacing: -0.02em }
.masthead h1 span { color: var(--accent-color) }
.masthead p { flex: 1; margin: 0; color: var(--faint) }

.desk {
  display: grid;
  grid-template-columns: auto minmax(0, 1fr);
  align-items: start;
  gap: 0 0.7rem;
}

.choices {
  display: flex;
  flex-wrap: wrap;
  justify-content: space-between;
  gap: 0.4rem 1.5rem;
  margin-bottom: 1.3rem;
  padding-bottom: 0.7rem;
  border-bottom: 1px solid var(--line);
}

.stale { opacity: 0.55 }

.nothing {
  padding: 4rem 1rem;
  border: 1px dashed var(--line-strong);
  border-radius: 12px;
  color: var(--faint);
  text-align: center;
}

.unfolded {
  display: grid;
  grid-template-columns: minmax(0, 1fr) 23rem;
  align-items: start;
  gap: 1.5rem 2rem;
}

@media (width < 56rem) {
  .masthead { justify-content: space-between; gap: 0.2rem 0 }
  .masthead h1 { font-size: clamp(1rem, 4.8vw, 1.45rem) }
  .masthead p { flex-basis: 100%; order: 1 }
  .unfolded { grid-template-columns: minmax(0, 1fr) }
}

.legend { margin: 0.4rem 0 0; color: var(--faint); font-size: 0.8rem }
