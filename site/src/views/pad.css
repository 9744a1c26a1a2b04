.keys { display: flex; flex-wrap: wrap; justify-content: center; gap: 0.3rem }

.key {
  --badge: 1.15;
  width: min(clamp(2.75rem, 7.5dvh, 4.25rem), 100% / var(--pans) - 0.3rem);
  aspect-ratio: 1;
  min-height: 0;
  padding: 0.2rem;
  border-radius: 0.6rem;
  background: #ffffff26;
  box-shadow: 0 0.15rem 0 #0004;
  color: var(--yellow-chalk);
  transition: translate 0.1s, opacity 0.15s;
}

.key :global(.handle) { stroke: #d9d2c5 }
.key :global(.knob) { fill: #d9d2c5 }
.key:hover:enabled { background: #ffffff40; translate: 0 -0.12rem }
.key.used { background: none; box-shadow: none; opacity: 0.55 }
.key:disabled { opacity: 0.2; filter: grayscale(0.8) }

@container (width < 36rem) {
  .long .key { width: min(3.3rem, 100% / round(up, var(--pans) / 2, 1) - 0.3rem) }
}
