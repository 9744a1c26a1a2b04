.flying {
  position: absolute;
  inset: 0;
  translate: calc(var(--x) * 100%) calc(var(--y) * (100% + var(--plank)));
  transform-origin: 50% 70%;
  transition:
    translate 0.42s cubic-bezier(0.45, 0, 0.4, 1.15),
    rotate 0.6s linear(0, 1.5 45%, 0.75 65%, 1.12 82%, 1),
    opacity 0.25s,
    scale 0.25s;
}

.dirty { opacity: 0; scale: 0.5 }
.in-hand { z-index: 1; scale: 1.15 }
.in-hand > :global(svg) { animation: rinse 0.22s ease-in-out infinite alternate }

/* A bumped pan holds still until the one that bumps it has nearly arrived. */
.falling { z-index: 1; rotate: -24deg; filter: drop-shadow(0 0.3rem 0.25rem #0006); transition-delay: 0.22s }

.stamp { height: 100%; padding: 6% }
.chalked { height: 100%; animation: chalk 0.35s 0.25s backwards; transition: color 0.4s }
.fresh { color: var(--yellow-chalk) }

@keyframes rinse { from { rotate: -6deg } to { rotate: 6deg } }
@keyframes chalk { from { opacity: 0; scale: 1.5 } }
