@import "stet/look";
@import "./one_column.css";

@palette { color: #1f6f66; gray: warm }

:root {
  --radius: 0.7rem;
  --font-heading: "Iowan Old Style", "Palatino Linotype", Palatino, Georgia, "DejaVu Serif", serif;

  --paper: light-dark(#f6efe0, #161c1d);
  --panel: light-dark(#fffbf2, #202829);
  --ink: light-dark(#2c2a26, #efe9dc);
  --faint-ink: light-dark(#665f52, #aeb2a9);
  --tile: light-dark(#dfeee8, #22393a);
  --grout: light-dark(#d1e4dd, #1e3334);
  --wood: #c08a52;
  --dark-wood: #8a5a2e;
  --backboard: light-dark(#f7e7c8, #4a3724);
  --slate: #27332f;
  --chalk: #f3f1e7;
  --yellow-chalk: #ffd978;
  --steel: light-dark(#d9dee1, #39444a);
  --dark-steel: light-dark(#a3adb3, #59666d);
  --cabinet: light-dark(#1f4f4a, #173835);
  --handle: light-dark(#40372f, #b9b0a4);
  --cream: #fff8e8;
  --chosen: #f2a516;
  --wrong: light-dark(#c9302c, #ff8a80);
  --hinted: light-dark(#1877c9, #6cb9ff);
  --supposed: light-dark(#7a35c2, #d3a6ff);
}

/* Everything is measured in rem, so this fills a large screen. */
@media (width >= 105rem) and (height >= 56rem) {
  :root { font-size: 120% }
}

body { background: var(--paper); color: var(--ink) }
h1, h2, h3 { font-family: var(--font-heading) }

/* The controls under the counter. */
.cabinet { display: grid; gap: 0.5rem; padding: 0.6rem 0.75rem 0.7rem; background: var(--cabinet); color: var(--chalk) }
.cabinet button:focus-visible { outline: 2px solid var(--yellow-chalk) }
.caption { display: grid; place-items: center; min-height: 3em; margin: 0; font: 1.1rem/1.3 var(--font-heading); text-align: center }
.tools { display: flex; justify-content: center; gap: 0.4rem }
.tools button { background: none; color: inherit; box-shadow: inset 0 0 0 1px #ffffff38 }
.tools button:hover:enabled { background: #ffffff26 }
.tools button[aria-pressed="true"]:enabled { background: var(--cream); color: #2c2a26 }
.tools .bright { color: var(--yellow-chalk) }

@media (forced-colors: active) {
  .tools button[aria-pressed="true"]:enabled { background: Highlight; color: HighlightText }
}

.key {
  --handle: #d9d2c5;
  --badge: 1.15;
  aspect-ratio: 1;
  min-height: 0;
  padding: 0.2rem;
  border-radius: 0.6rem;
  background: #ffffff26;
  box-shadow: 0 0.15rem 0 #0004;
  color: var(--yellow-chalk);
  transition: translate 0.1s, opacity 0.15s;
}

.key:hover:enabled { background: #ffffff40; translate: 0 -0.12rem }
.key.used { background: none; box-shadow: none; opacity: 0.55 }
.key:disabled { opacity: 0.2; filter: grayscale(0.8) }

@container (width < 36rem) {
  .cabinet { padding-inline: 0.4rem }
  .caption { min-height: 4em; font-size: 0.95rem }
  .tools button { flex: 1; flex-direction: column; gap: 0.1rem; height: auto; padding: 0.35rem 0; font-size: 0.75rem }
}

/* A card in the column beside the kitchen. */
.note { display: grid; gap: 0.5rem; padding: 0.8rem 1rem; border-radius: 0.8rem; background: var(--panel); box-shadow: 0 0.1rem 0.4rem #0002; font-size: 0.9rem; line-height: 1.4 }
.note h2 { margin: 0; font-size: 1rem }
.note p { margin: 0 }

/* A diagram, with its words beside it if they fit. */
.scratch { display: flex; flex-wrap: wrap; justify-content: center; align-items: center; gap: 0.4rem 0.8rem }
.scratch p { flex: 1 1 8rem }

@media (prefers-reduced-motion: reduce) {
  *, ::before, ::after { animation: none !important; transition: none !important }
}
