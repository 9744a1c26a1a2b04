.keys { display: flex; flex-wrap: wrap; justify-content: center; gap: 0.3rem }
.keys .key { width: min(clamp(2.75rem, 7.5dvh, 4.25rem), 100% / var(--pans) - 0.3rem) }
.controls { display: flex; flex-wrap: wrap; justify-content: center; gap: 0.3rem 1rem }
.outlook { display: grid; place-items: center; width: 100%; min-height: 1.2em; margin-bottom: -0.35rem; font-size: 0.85rem; line-height: 1.2 }
#what-broke { margin: 0 }
.broken { color: #ffc2bb; font-weight: 700 }

/* This label straddles the counter's edge, so the pad doesn't move as it comes and goes. */
.cabinet { position: relative }

#selected-notes {
  position: absolute;
  top: 0;
  left: 50%;
  translate: -50% -50%;
  display: flex;
  gap: 0.3em;
  margin: 0;
  padding: 2px 0.6rem;
  border-radius: 1rem;
  background: var(--cream);
  color: #2c2a26;
  font-size: max(12px, 0.85rem);
  line-height: 1;
  white-space: nowrap;
}

@container (width < 36rem) {
  .long .key { width: min(3.3rem, 100% / round(up, var(--pans) / 2, 1) - 0.3rem) }
  .controls { display: grid; grid-template-columns: repeat(5, minmax(0, 1fr)); gap: 0.4rem }
  .controls .tools { display: contents }
  .outlook { grid-column: span 2; justify-items: start; margin: 0; font-size: 0.75rem }
  .outlook span { display: block }
}
