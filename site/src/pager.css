.pager {
  display: flex;
  flex-flow: row wrap;
  align-items: center;
  gap: 0.4rem;
  max-width: none;
  margin-bottom: 0.8rem;
}

.range { flex: 1 1 8rem; margin-left: 0.4rem; overflow-wrap: anywhere }
input { width: 8rem }
p { flex-basis: 100%; margin: 0; color: var(--faint); text-align: right; overflow-wrap: anywhere }
