.summary { display: flex; flex-wrap: wrap; align-items: baseline; gap: 0.4rem 1.2rem; margin-bottom: 1rem }

h2 { margin: 0; font-size: 1.35rem; font-weight: 400; overflow-wrap: anywhere }
h2 strong { color: var(--accent-color); font-weight: 700 }

.caveat { order: 1; flex-basis: 100%; margin: 0; color: var(--faint); overflow-wrap: anywhere }

ul { display: flex; flex-wrap: wrap; gap: 0.3rem 1rem; min-width: 0; margin: 0; padding: 0; list-style: none }
li { margin: 0; color: var(--faint); font-size: 0.85rem; overflow-wrap: anywhere }

code {
  display: inline-block;
  max-width: 13rem;
  padding: 0 0.35rem;
  overflow: hidden;
  background: var(--rest);
  color: var(--ink);
  font: 0.8rem / 1.6 var(--mono);
  text-overflow: ellipsis;
  vertical-align: middle;
  white-space: nowrap;
}
