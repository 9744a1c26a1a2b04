.levels button { flex-direction: column; gap: 0; height: auto; padding: 0.2rem 0.9rem; line-height: 1.2 }
.levels small { font-size: 0.72rem; font-weight: 400; color: var(--faint-ink) }
.levels b { color: var(--primary-text) }

@media (forced-colors: active) {
  .levels small, .levels b { color: inherit }
}

.shifts { display: flex; align-items: center; gap: 0.15rem }
.shifts label { display: flex; flex-direction: row; align-items: center; gap: 0.45rem; margin: 0; font: 700 1.1rem var(--font-heading) }
.shifts input { width: 4rem; padding-inline: 0.2rem; font: inherit; text-align: center }
.end { margin-left: auto }

@media (width < 58rem) {
  .levels { order: 1; display: flex; width: 100% }
  .levels button { flex: 1; padding-inline: 0 }
}
