.play {
  width: clamp(3.1rem, 6vw, 3.9rem);
  height: clamp(3.1rem, 6vw, 3.9rem);
  padding: 0;
  border-radius: 12px;
  background: var(--accent-color);
  color: var(--ground);
}

.play :global(svg) { width: 1.5rem; height: 1.5rem; fill: currentColor }

.tempo {
  display: flex;
  align-items: center;
  gap: 0.6rem;
  color: var(--faint);
  font-size: 0.85rem;
  white-space: nowrap;
}

.tempo input { width: 8rem; accent-color: var(--accent-color) }
.tempo span { min-width: 7.2rem }
