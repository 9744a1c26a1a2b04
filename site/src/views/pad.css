.keys { display: flex; flex-wrap: wrap; justify-content: center; gap: 0.3rem }
.keys .key { width: min(clamp(2.75rem, 7.5dvh, 4.25rem), 100% / var(--pans) - 0.3rem) }

@container (width < 36rem) {
  .long .key { width: min(3.3rem, 100% / round(up, var(--pans) / 2, 1) - 0.3rem) }
}
