.cell {
  position: relative;
  display: block;
  container-type: size;
  width: 100%;
  height: 100%;
  min-height: 0;
  padding: 0;
  border: 0;
  border-radius: 0.6rem;
  background: none;
  color: inherit;
}

/* The backing is dashed where the player may write, and solid behind a clue. */
.cell::before {
  content: "";
  position: absolute;
  inset: 4% 3% 2%;
  border: 2px dashed color-mix(in srgb, currentColor 28%, transparent);
  border-radius: 12%;
}

.cell > :global(svg) { position: absolute; inset: auto 0 0; height: 100cqw; scale: 0.94; transform-origin: bottom }
.in-log > :global(svg) { scale: 0.88; transform-origin: center }

.letter {
  position: absolute;
  top: 7%;
  left: 9%;
  font-size: clamp(0.55rem, 17cqw, 0.85rem);
  font-weight: 700;
  line-height: 1;
  color: var(--faint-ink);
}

/* A mark shares the strip above the notes with the letter. */
.cell > :global(.mark) { position: absolute; top: 0; right: 0; font-size: max(10px, 19cqw) }

.cell:focus-visible { outline: 2px solid currentColor; outline-offset: -1px }
.cell:not(.clue) > :global(svg) { animation: set-down 0.22s ease-out }

@media not (forced-colors: active) {
  .clue::before { border-color: transparent; background: color-mix(in srgb, currentColor 13%, transparent) }
  .supposed::before { border: 2px dotted var(--supposed) }
  .in-log:not(.clue) > :global(svg) { color: var(--yellow-chalk) }
  .cell:hover::before { background: color-mix(in srgb, currentColor 9%, transparent) }
  .cell.linked::before { background: color-mix(in srgb, var(--chosen) 20%, transparent) }
  .cell.selected::before { border: 3px solid var(--chosen); background: color-mix(in srgb, var(--chosen) 28%, transparent) }
  .cell.misplaced::before { background: repeating-linear-gradient(135deg, color-mix(in srgb, var(--wrong) 45%, transparent) 0 4px, transparent 0 9px) }
  .cell.misplaced:not(.selected)::before { border: 2px solid var(--wrong) }
  .cell.hinted::before { outline: 3px solid var(--hinted); outline-offset: 1px }
}

/* A high-contrast theme has no colors to spare, so each of these has a shape that shows with the rest. */
@media (forced-colors: active) {
  .cell::before, .cell::after { forced-color-adjust: none }
  .cell::before { border: 1px dashed CanvasText }
  .clue::before { border: 3px solid CanvasText; background-color: color-mix(in srgb, CanvasText 20%, Canvas) }
  .supposed::before { border: 3px dotted CanvasText }
  .misplaced::before { background-image: repeating-linear-gradient(135deg, CanvasText 0 2px, transparent 0 6px) }
  .selected::before { inset: 4px; outline: 4px solid Highlight; outline-offset: 1px }
  .cell:focus-visible { outline-offset: 2px }

  .hinted::after {
    content: "?";
    position: absolute;
    bottom: -0.3em;
    left: -0.3em;
    width: 1.2em;
    border: 2px solid Canvas;
    border-radius: 50%;
    box-sizing: content-box;
    background: CanvasText;
    color: Canvas;
    font: 700 max(11px, 22cqw) / 1.2 var(--font-sans);
    text-align: center;
  }
}

@keyframes set-down {
  from { translate: 0 -18%; opacity: 0 }
  70% { translate: 0 2%; opacity: 1 }
}

.notes {
  position: absolute;
  inset: 20% 8% 6%;
  display: flex;
  flex-wrap: wrap;
  place-content: center;
  gap: 0.1em 0.4em;
  font-size: max(10px, 25cqw);
  font-style: italic;
  font-weight: 500;
  line-height: 1;
}

.notes.many { font-size: max(9px, 18cqw) }
.more { display: none; border-radius: 0.25em; background: var(--ink); color: var(--paper); font-style: normal }

@container (width < 52px) {
  .notes { inset: 11px 4% 4%; column-gap: 0.3em }
}

/* Any wider cell has room for every note. */
@container (width < 44px) {
  .spare { display: none }
  .more { display: block }
}
