h2 { margin: 0 0 0.5rem; font-size: 1.15rem; line-height: 1.2 }
h2 small { display: block; font: 400 0.8rem/1.3 var(--font-sans); color: var(--faint-ink) }

/* Everything on the wall is measured in slots, and --across is how many have to fit side by side. */
.wall {
  --tallest: clamp(14rem, 83dvh - 19.5rem, 26rem);
  --across: calc(2 * var(--places) + 3.1);
  --plank: 0.5rem;
  --slot: min(7rem, (100cqw - 4.5rem) / var(--across), var(--tallest) / max(var(--shelves), 3) - var(--plank));
  display: flex;
  flex: 1;
  justify-content: center;
  align-items: end;
  column-gap: calc(0.3 * var(--slot));
  padding-top: 0.8rem;
  background:
    linear-gradient(var(--grout) 2px, transparent 0) 0 100% / 100% 2.25rem,
    linear-gradient(90deg, var(--grout) 2px, transparent 0) 1rem 0 / 4.5rem 100%,
    var(--tile);
}

.sink { flex: none; width: calc(2.4 * var(--slot)) }
.crowded:not(.show) { --across: calc(2 * var(--places) + 0.5) }
.crowded:not(.show) .sink { display: none }
.fixture { flex: none; width: min-content; margin-bottom: calc(0.35 * var(--slot)) }

.rack, .log {
  position: relative;
  border: var(--plank) solid var(--wood);
  border-radius: 0.5rem;
  box-shadow: 0 0.35rem 0.7rem #0003, inset 0 0.15rem 0.5rem #0003;
}

.rack { background: var(--backboard); border-bottom-width: 0 }

.log {
  --faint-ink: #b4bfb8;
  --wrong: #ff8a80;
  --hinted: #6cb9ff;
  --supposed: #d3a6ff;
  border-color: var(--dark-wood);
  background: var(--slate);
  color: var(--chalk);
}

.shelf { display: flex; padding-inline: 0.2rem }
.rack .shelf { border-bottom: var(--plank) solid var(--wood) }
.log .shelf + .shelf { margin-top: var(--plank) }
.slot { flex: none; width: var(--slot); height: var(--slot) }
.overlay { position: absolute; top: 0; left: 0.2rem; z-index: 1; pointer-events: none }

.counter {
  padding: 0.6rem 1rem 0.5rem;
  border-top: 0.35rem solid var(--dark-steel);
  background: linear-gradient(100deg, transparent 20%, #ffffff22 45%, transparent 70%), var(--steel);
}

.counter h2 { margin-bottom: 0.2rem; text-align: center }
.counter h2 small { display: inline; margin-left: 0.6rem }
ol { display: flex; flex-wrap: wrap; justify-content: center; margin: 0; padding: 0; list-style: none }
li { width: min(clamp(3rem, 9.5dvh, 5.5rem), 100% / var(--pans)); margin: 0; text-align: center }
li span { display: block; font-size: 0.75rem; color: var(--faint-ink); white-space: nowrap }
.turn { aspect-ratio: 1 }

@container (width < 36rem) {
  .wall { --plank: 0.25rem; --slot: min(4.5rem, (100cqw - 2.6rem) / var(--across)); --badge: 1.35; }
  .wall:not(.show) { --across: calc(2 * var(--places) + 0.3) }
  .wall:not(.show) .sink { display: none }
  .wall:not(.show) .slot { height: max(var(--slot), 2.75rem) }
  .crowded:not(.show) { --badge: 1.7 }
  .show { --across: calc(var(--places) + 2.7); --slot: min(3.25rem, (100cqw - 2.6rem) / var(--across)); flex-wrap: wrap-reverse }
  .show h2 small { display: none }
  .show .log { --slot: 1.9rem; --plank: 0.2rem }
  .fixture h2 { font-size: 1rem }
  .fixture h2 small { font-size: 0.7rem }
  .counter { padding-inline: 0.4rem }
  .counter h2 { font-size: 1rem }
  .long li { width: calc(100% / round(up, var(--pans) / 2, 1) - 0.1px); max-width: 3.8rem }
}
