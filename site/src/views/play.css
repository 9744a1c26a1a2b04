.cell {
  position: relative;
  display: block;
  container-type: size;
  width: 100%;
  height: 100%;
  min-height: 0;
  padding: 0;
  border: 0;
  border-radius: 0.6rem;
  background: none;
  color: inherit;
}

/* The backing is dashed where the player may write, and solid behind a clue. */
.cell::before {
  content: "";
  position: absolute;
  inset: 4% 3% 2%;
  border: 2px dashed color-mix(in srgb, currentColor 28%, transparent);
  border-radius: 12%;
}

.clue::before { border-color: transparent; background: color-mix(in srgb, currentColor 13%, transparent) }
.cell > :global(svg) { position: absolute; inset: 0; scale: 0.94; transform-origin: bottom }
.in-log:not(.clue) > :global(svg) { color: var(--yellow-chalk) }
.in-log > :global(svg) { scale: 0.86; transform-origin: center }

.letter {
  position: absolute;
  top: 7%;
  left: 9%;
  font-size: max(0.55rem, 13cqw);
  font-weight: 700;
  line-height: 1;
  color: var(--faint-ink);
}
