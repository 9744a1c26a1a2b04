/*
 * All that changes when there's no room for a column beside the kitchen. src/attention.stet scrolls
 * at the same width. These rules come before the views' own, so each is more specific than the one
 * that it overrides.
 */
@media (width < 62rem) {
  .page > main { grid-template-columns: minmax(0, 1fr); gap: 0.75rem }

  /* The margin leaves room for the pad's line to grow, after Suppose has scrolled to it. */
  #kitchen { min-height: 0; scroll-margin-bottom: 0.9rem }

  /* A hint may cover this much of the screen, so whatever's scrolled into view stops short of it. */
  :root:has(#hint) {
    --hint-height: max(34dvh, 9rem);
    padding-bottom: var(--hint-height);
    scroll-padding-bottom: var(--hint-height);
  }

  /* It lies along the bottom. */
  #hint {
    position: fixed;
    inset: auto 0 0;
    z-index: 2;
    grid-template: "words words words" minmax(0, 1fr) "title next close" auto / auto 1fr auto;
    align-items: center;
    gap: 0.4rem 0.75rem;
    max-height: var(--hint-height);
    padding: 0.5rem 0.75rem;
    border-radius: 0.8rem 0.8rem 0 0;
  }

  #hint header { display: contents }
  #hint h2 { grid-area: title }
  #hint header button { grid-area: close }
  #hint > button { grid-area: next; height: auto; padding-block: 0.2rem; line-height: 1.2; white-space: normal }

  /* The shadow says that there's more below. A cover at the end of the words scrolls over it. */
  #hint .words {
    grid-area: words;
    align-self: stretch;
    overflow-y: auto;
    overscroll-behavior: contain;
    background:
      linear-gradient(transparent, var(--panel) 50%) bottom / 100% 2rem no-repeat local,
      linear-gradient(transparent, color-mix(in srgb, var(--hinted) 45%, transparent)) left bottom 1px / 100% 1rem no-repeat;
  }

  #hint .diagram { max-height: 9rem }
}
