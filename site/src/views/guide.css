.guide { width: min(46rem, 100vw - 0.8rem); max-width: none; margin-top: min(2rem, 3dvh); max-height: 94dvh; gap: 0.5rem; padding: 0.9rem clamp(0.6rem, 3vw, 1.4rem) 1.2rem; background: var(--panel) }
header { display: flex; flex-direction: row; justify-content: space-between; align-items: center }
h2 { margin: 0; font-size: 1.4rem }
.lead { margin: 0 0 0.8rem; line-height: 1.45 }

.points { display: grid; grid-template-columns: 9.5rem 1fr; gap: 0.8rem 1rem; margin: 0; line-height: 1.45 }
.points dt { font: 700 1rem/1.3 var(--font-heading); color: var(--ink) }
.points dd { margin: 0 }
.points small { display: block; font: 0.8rem var(--font-sans); color: var(--faint-ink) }

@media (width < 36rem) {
  .guide :global([role="tablist"]) { justify-content: space-between; gap: 0.4rem }
  .points { grid-template-columns: 1fr; gap: 0.15rem }
  .points dd { margin-bottom: 0.7rem }
}
