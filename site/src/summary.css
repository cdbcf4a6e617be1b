.summary {
  display: flex;
  flex-wrap: wrap;
  align-items: baseline;
  gap: 0.3rem 0.8rem;
  margin-bottom: 0.8rem;
}

h2 { margin: 0; font-size: 1.35rem; font-weight: 400; overflow-wrap: anywhere }
h2 strong { color: var(--accent-color); font-weight: 700 }

p { margin: 0; color: var(--faint); overflow-wrap: anywhere }
.caveat, ul { flex-basis: 100% }

ul {
  display: flex;
  flex-wrap: wrap;
  gap: 0.3rem 1rem;
  min-width: 0;
  margin: 0;
  padding: 0;
  list-style: none;
}

li { margin: 0; color: var(--faint); font-size: 0.85rem; overflow-wrap: anywhere }

code {
  display: inline-block;
  max-width: 13rem;
  padding: 0 0.35rem;
  overflow: hidden;
  background: var(--rest);
  color: var(--ink);
  font: 0.8rem / 1.6 var(--mono);
  text-overflow: ellipsis;
  vertical-align: middle;
  white-space: nowrap;
}
