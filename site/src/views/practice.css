.practice { container-type: inline-size; overflow: clip; border-radius: 0.7rem }
.practice > :global(.wall) { --badge: 1.15; --tallest: clamp(12rem, 100dvh - 31rem, 20rem) }
.choices { display: flex; flex-wrap: wrap; justify-content: center; align-items: center; gap: 0.3rem }
.choices .key { width: min(3.5rem, 13.5cqw) }
.tools { min-width: 3.6rem; margin-left: 0.3rem }
.caption { min-height: 2.7em; font-size: 0.95rem }
