.rows {
  --lane: clamp(1.25rem, 96px / var(--lanes), 44px);
  display: grid;
  grid-template-columns: auto minmax(0, 1fr);
  gap: 0 0.9rem;
}

.ruler, .cycle { display: grid; grid-column: 1 / -1; grid-template-columns: subgrid }
.cycle { padding: 12px 0 }

.number {
  align-self: center;
  color: var(--faint);
  font: 600 0.95rem var(--mono);
  text-align: right;
}

.cycle[aria-current="true"] {
  border-radius: 6px;
  background: color-mix(in oklab, var(--accent-color) 14%, transparent);
  box-shadow: 0 0 0 1px var(--accent-color);
  scroll-margin-block: 1rem;
}

.cycle[aria-current="true"] .number { color: var(--accent-color) }
.ruler .number { font: 0.75rem var(--font-sans) }

.marks {
  position: relative;
  height: 1.4rem;
  border-bottom: 1px solid var(--line);
  container-type: inline-size;
}

/* Each label is to the right of its mark, so the last one is in the page's margin. */
.marks span {
  position: absolute;
  bottom: 0;
  padding: 0 4px 2px;
  border-left: 1px solid var(--line-strong);
  color: var(--faint);
  font: 0.75rem var(--mono);
}

.marks span:last-child { padding-right: 0 }

/* A label needs about 2rem. Where there's less, every other one is left out. */
@container (width < 17rem) { .marks:has(:nth-child(7)) span:nth-child(even) { display: none } }
@container (width < 11rem) { .marks span:nth-child(even) { display: none } }

.track { position: relative; height: calc(var(--lanes) * var(--lane)) }

/* A piece has its exact size. The gap between two of them is cut from the face inside. */
.piece {
  position: absolute;
  top: calc(var(--top) * var(--lane));
  height: calc(var(--height) * var(--lane));
  min-width: 0;
  min-height: 0;
  padding: 0;
  border: 0;
  z-index: 1;
  container-type: inline-size;
  cursor: pointer;
}

.face {
  position: absolute;
  inset: 0 min(2px, 25%) 2px 0;
  display: flex;
  flex-wrap: wrap;
  align-items: center;
  gap: 0.5em;
  overflow: clip;
  border-radius: 2px 6px 6px 2px;
  font: 0.85rem var(--mono);
  white-space: nowrap;
}

.hit .face {
  background: linear-gradient(90deg, oklch(0.82 0.15 var(--hue)), oklch(0.7 0.13 var(--hue)));
  color: #14120f;
}

/* A held piece is striped and has an open left end, and a piece that goes on has an open right one. */
.held .face {
  border-block: 2px solid oklch(0.7 0.13 var(--hue));
  border-right: 2px solid oklch(0.7 0.13 var(--hue));
  border-radius: 0 6px 6px 0;
  background: repeating-linear-gradient(
    135deg,
    oklch(0.4 0.08 var(--hue)) 0 5px,
    oklch(0.32 0.06 var(--hue)) 5px 10px
  );
  color: oklch(0.94 0.06 var(--hue));

  /* In a thin lane, the borders would cut off an umlaut or an underscore. */
  font-size: min(0.85rem, (var(--height) * var(--lane) - 6px) / 1.2);
}

.piece.cut .face { border-right: 0; border-top-right-radius: 0; border-bottom-right-radius: 0 }

.rest .face { background: var(--rest) }
.piece:hover .face { filter: brightness(1.15) }

/* The name is as tall as the face, so a time that doesn't fit beside it wraps out of sight. */
.face b {
  align-content: center;
  height: 100%;
  margin-left: 7px;
  overflow: hidden;
  text-overflow: ellipsis;
}

.face small { color: inherit; font-size: 0.72rem; opacity: 0.8 }

/* The widths below are the piece's. A container query can't use a variable, so each is written out.
   They're worked out for the usual size of text, at which a name's letter is about 8px wide. */

/* 76px is about what a name of four letters and a time such as 3/4 need, with their margins. */
@container (width < 76px) { .face small { display: none } }

/* 20px holds one small letter and an ellipsis, and less than that would say nothing. test/labels.py
   has this number too, as NARROWEST_NAMED_PIECE. */
@container (width < 20px) { .face b { display: none } }

/* 44px holds four letters. With less room, the name is set smaller to keep more of it. */
@container (20px <= width < 44px) {
  .face b { margin-left: 2px; font-size: 0.7rem; letter-spacing: -0.03em }
}

/* A browser never drops the first thing on a line to make room for an ellipsis. It cuts off the
   ellipsis instead. This empty box is that first thing, so even the first letter can be dropped.
   It slows a busy page, so it stops at 4rem, where even a wide letter leaves room for the ellipsis.
   That's in rem because the letters grow with the size of the text. */
@container (20px <= width < 4rem) { .face b::before { content: ""; display: inline-block } }

/* A marker's line passes behind the pieces, and comes to the front on the hits that it joins. */
.marker {
  position: absolute;
  top: -4px;
  bottom: 2px;
  width: 2px;
  background: var(--ink);
  pointer-events: none;
}

.met .face { border-left: 2px solid var(--ink); border-radius: 0 6px 6px 0 }
.marker::before {
  content: "";
  position: absolute;
  top: -7px;
  left: -3px;
  width: 8px;
  height: 8px;
  rotate: 45deg;
  background: var(--ink);
  pointer-events: auto;
}

.repeat-line {
  display: flex;
  grid-column: 2;
  align-items: center;
  gap: 0.5rem;
  margin: 0.3rem 0 0.2rem;
  color: var(--accent-color);
  font-size: 0.85rem;
  overflow-wrap: anywhere;
}

.repeat-line::after { content: ""; flex: 1 0 1rem; border-top: 1px dashed; opacity: 0.45 }

.echo { display: contents }
.echo .hit .face {
  background: oklch(0.3 0.04 var(--hue));
  box-shadow: inset 0 0 0 1px oklch(0.6 0.1 var(--hue));
  color: oklch(0.88 0.1 var(--hue));
}

.echo .held .face { opacity: 0.65 }

.piece[aria-pressed="true"] { z-index: 2; background: none }

.piece[aria-pressed="true"] .face {
  outline: 2px solid var(--ink);
  outline-offset: 1px;
  box-shadow: 0 0 0 1px var(--ground);
}

.nesting {
  position: absolute;
  top: calc(100% + 2px + var(--depth) * 3px);
  min-width: 2px;
  height: 2px;
  background: var(--ink);
  opacity: calc(0.35 + var(--depth) * 0.2);
}

.playhead {
  position: absolute;
  inset-block: -6px -4px;
  z-index: 3;
  width: 2px;
  background: var(--accent-color);
  box-shadow: 0 0 10px var(--accent-color);
  pointer-events: none;
}

.flash {
  position: absolute;
  top: calc(var(--top) * var(--lane));
  z-index: 2;
  height: calc(var(--height) * var(--lane) - 2px);
  background: #fff;
  opacity: 0;
  animation: flash 0.35s ease-out;
  pointer-events: none;
}

@keyframes flash { from { opacity: 0.7 } }
@media (prefers-reduced-motion: reduce) { .flash { animation: none } }

/* This leaves room for the sheet that explains a picked piece. */
@media (width < 56rem) { .piece, .cycle[aria-current="true"] { scroll-margin-bottom: 56dvh } }

/* Forced colors drop shadows, gradients and any background that isn't one of the system's colors. */
@media (forced-colors: active) {
  .face, .playhead { forced-color-adjust: none }
  .marker, .marker::before, .nesting { background: CanvasText; opacity: 1 }
  .playhead { background: Highlight; box-shadow: 0 0 0 1px Canvas }
  .cycle[aria-current="true"] { outline: 2px solid Highlight }

  /* A hit is solid, a held piece is striped and a rest is empty. */
  .hit .face { background: CanvasText; color: Canvas }
  .met .face { border-color: CanvasText; box-shadow: inset 1px 0 Canvas }
  .echo .hit .face { background: Canvas; box-shadow: inset 0 0 0 1px; color: CanvasText }
  .rest .face { border: 1px dashed GrayText; background: Canvas }

  .held .face {
    border-color: CanvasText;
    background: repeating-linear-gradient(135deg, CanvasText 0 2px, Canvas 2px 7px);
    color: CanvasText;
  }

  .held b, .held small {
    align-content: center;
    height: 100%;
    background: Canvas;
    box-shadow: 0 0 0 0.3rem Canvas;
  }

  .face small, .echo .held .face { opacity: 1 }

  .piece[aria-pressed="true"] .face { outline-color: Highlight; box-shadow: 0 0 0 1px Canvas }
  .piece.hit[aria-pressed="true"] .face { background: Highlight; color: HighlightText }
  .piece:focus-visible { outline-color: CanvasText }
}
