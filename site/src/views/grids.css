h2 { margin: 0 0 0.5rem; font-size: 1.15rem; line-height: 1.2 }
h2 small { display: block; font: 400 0.8rem/1.3 var(--font-sans); color: var(--faint-ink) }

.wall {
  --tallest: clamp(15rem, 100dvh - 31.5rem, 26rem);
  --slot: min(7rem, (100cqw - 9rem) / 2 / var(--places), var(--tallest) / var(--shelves) - 0.55rem);
  display: flex;
  flex: 1;
  justify-content: center;
  align-items: center;
  gap: clamp(0.6rem, 4cqw, 3rem);
  padding: 1rem 0.5rem 1.2rem;
  background:
    linear-gradient(var(--grout) 2px, transparent 0) 0 0 / 100% 2.25rem,
    linear-gradient(90deg, var(--grout) 2px, transparent 0) 0 0 / 4.5rem 100%,
    var(--tile);
}

.rack, .log {
  width: fit-content;
  border: 0.55rem solid var(--wood);
  border-radius: 0.5rem;
  box-shadow: 0 0.35rem 0.7rem #0003, inset 0 0.15rem 0.5rem #0003;
}

.rack { background: var(--backboard); border-bottom-width: 0 }
.log { background: var(--slate); color: var(--chalk); border-color: var(--dark-wood); --faint-ink: #b4bfb8; --wrong: #ff8a80; --hinted: #6cb9ff }
.shelf { display: flex; padding-inline: 0.25rem }
.rack .shelf { border-bottom: 0.55rem solid var(--wood) }
.log .shelf + .shelf { margin-top: 0.55rem }
.slot { width: var(--slot); height: var(--slot) }

.counter {
  padding: 0.6rem 1rem 0.5rem;
  border-top: 0.35rem solid var(--dark-steel);
  background: linear-gradient(100deg, transparent 20%, #ffffff22 45%, transparent 70%), var(--steel);
}

.counter h2 { margin-bottom: 0.2rem; text-align: center }
.counter h2 small { display: inline; margin-left: 0.6rem }
ol { display: flex; flex-wrap: wrap; justify-content: center; margin: 0; padding: 0; list-style: none }
li { width: min(5rem, 100% / var(--pans)); margin: 0; text-align: center }
li span { display: block; font-size: 0.75rem; color: var(--faint-ink); white-space: nowrap }
.turn { aspect-ratio: 1 }

@container (width < 36rem) {
  .wall { --slot: min(4.5rem, (100cqw - 3.4rem) / 2 / var(--places)); align-items: end; padding: 0.7rem 0.3rem }
  .fixture h2 { max-width: calc(var(--slot) * var(--places) + 1rem); font-size: 1rem }
  .fixture h2 small { min-height: 2.6em; font-size: 0.75rem }
  .rack, .log { border-width: 0.3rem }
  .rack { border-bottom-width: 0 }
  .rack .shelf { border-bottom-width: 0.3rem }
  .log .shelf + .shelf { margin-top: 0.3rem }
  .counter { padding-inline: 0.4rem }
  .counter h2 { font-size: 1rem }
  .long li { width: calc(100% / round(up, var(--pans) / 2, 1) - 0.1px); max-width: 3.8rem }
}
