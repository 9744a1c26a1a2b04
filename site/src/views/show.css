.minute { display: block; width: 100%; height: 100%; min-height: 0; padding: 0; border-radius: 0.6rem; transition: opacity 0.3s }
.minute:hover { background: #8882 }
.washed { opacity: 0.35 }
.minute[aria-current] { background: color-mix(in srgb, var(--chosen) 35%, transparent) }

@media (forced-colors: active) {
  .washed { opacity: 1 }
  .minute[aria-current] { border: 3px solid Highlight }
}

/* Redo keeps clear of where Suppose will be, since a second click there would be a move. */
@container (width < 36rem) {
  .tools > :global(#redo) { order: 1; flex: auto }
  .tools > :global(#redo) ~ button { flex: auto }
}
