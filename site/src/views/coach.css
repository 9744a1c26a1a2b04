.trouble { color: var(--wrong) }
.hint { outline: 2px solid var(--hinted) }
.hint header { display: flex; justify-content: space-between; align-items: center }
.hint h2 { display: flex; align-items: center; gap: 0.35rem; color: var(--hinted) }
.hint .scratch p { flex-basis: 10rem }
.conclusion { font-weight: 700 }
.note .triumph { font-size: 1.8rem; color: var(--primary-text) }
.words { display: grid; gap: 0.5rem }

/* With no column beside the kitchen, a hint lies along the bottom of the screen. */
@media (width < 62rem) {
  .hint {
    position: fixed;
    inset: auto 0 0;
    z-index: 2;
    grid-template: "words words words" minmax(0, 1fr) "title next close" auto / auto 1fr auto;
    align-items: center;
    gap: 0.4rem 0.75rem;
    max-height: var(--hint-height);
    padding: 0.5rem 0.75rem;
    border-radius: 0.8rem 0.8rem 0 0;
  }

  .hint header { display: contents }
  .hint h2 { grid-area: title }
  .hint header button { grid-area: close }
  .hint > button { grid-area: next; height: auto; padding-block: 0.2rem; line-height: 1.2; white-space: normal }

  /* The shadow says that there's more below. A cover at the end of the words scrolls over it. */
  .words {
    grid-area: words;
    align-self: stretch;
    overflow-y: auto;
    overscroll-behavior: contain;
    background:
      linear-gradient(transparent, var(--panel) 50%) bottom / 100% 2rem no-repeat local,
      linear-gradient(transparent, color-mix(in srgb, var(--hinted) 45%, transparent)) left bottom 1px / 100% 1rem no-repeat;
  }

  .words :global(.diagram) { max-height: 9rem }
}
