.ladder { margin: 0; padding: 0; list-style: none }
li { display: grid; grid-template-columns: minmax(0, 1fr); margin: 0 }

/* Each level's words and bar sit on a wash that the funnel above pours into. */
.says, code, .bar, .funnel {
  --wash: color-mix(in oklab, var(--tint) 13%, transparent);
  background: var(--wash);
}

.says {
  display: flex;
  flex-wrap: wrap;
  justify-content: space-between;
  gap: 0 0.6rem;
  margin: 0;
  padding: 0.2rem 0.45rem 0;
  font-size: 0.82rem;
}

li:first-child .says { border-radius: 6px 6px 0 0 }
.says span { color: var(--faint); overflow-wrap: anywhere }

code {
  padding: 0 0.45rem 0.2rem;
  overflow: hidden;
  border-radius: 0;
  color: var(--faint);
  font: 0.75rem / 1.4 var(--mono);
  text-overflow: ellipsis;
  white-space: nowrap;
}

.bar { position: relative; display: flex; height: 1.5rem }
.bar:has(.lone) { background: var(--line) }

.cell {
  flex: none;
  width: var(--share);
  padding: 0 min(0.4rem, 1%, var(--share, 0%) / 4);
  overflow: hidden;
  background: var(--line);
  box-shadow: inset 0 0 0 1px var(--panel);
  color: var(--faint);
  font: 0.72rem / 1.5rem var(--mono);
  text-align: center;
  text-overflow: ellipsis;
  white-space: nowrap;
}

.cell.lit { min-width: 2px; background: var(--tint); color: var(--ground); font-weight: 700 }

.cell.lone {
  position: absolute;
  inset: 0 auto 0 var(--left);
  width: max(var(--width), 2px);
  box-shadow: none;
}

/* Layers and choices don't divide time, so their cells are rounded to tell them from steps. */
.options .cell { border-radius: 0.75rem }

.funnel {
  height: 0.9rem;
  background: linear-gradient(color-mix(in oklab, var(--tint) 55%, transparent), var(--wash));
  clip-path: polygon(var(--left) 0, calc(var(--left) + var(--width)) 0, 100% 100%, 0 100%);
}

.funnel.straight { clip-path: inset(0 calc(100% - var(--left) - var(--width)) 0 var(--left)) }

/* Forced colors would drop the cells' edges and backgrounds. */
@media (forced-colors: active) {
  .bar { forced-color-adjust: none; background: Canvas; color: CanvasText }
  .cell, .bar:has(.lone) { background: Canvas; box-shadow: inset 0 0 0 1px; color: CanvasText }
  .cell.lit { background: Highlight; box-shadow: none; color: HighlightText }
  .funnel { background: Highlight; opacity: 0.5 }
}
