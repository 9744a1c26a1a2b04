.page { display: flex; flex-direction: column; max-width: 84rem; min-height: 100dvh; margin: auto; padding: 0 1.25rem 1.25rem }
header { display: flex; flex-wrap: wrap; align-items: center; gap: 0.5rem 0.75rem; padding-block: 0.6rem }
h1 { margin: 0 auto 0 0; font-size: 1.5rem; white-space: nowrap }
.logo { width: 2.25rem; height: 2.25rem }
main { display: grid; grid-template-columns: minmax(0, 1fr) 22rem; align-items: start; gap: 1.25rem }
aside { display: grid; grid-template-columns: minmax(0, 1fr); gap: 0.7rem }

.kitchen {
  display: flex;
  flex-direction: column;
  container-type: inline-size;
  min-height: min(100dvh - 5.5rem, 50rem);
  overflow: clip;
  border-radius: 1rem;
  box-shadow: 0 0.2rem 1rem #0002;
}

@media (width < 40rem) {
  .page { padding-inline: 0.4rem }
  header { column-gap: 0.3rem }
  h1 { font-size: clamp(0.95rem, 4.6vw, 1.3rem) }
  .help { padding-inline: 0.6rem }
  .help span { display: none }
  .logo { width: 1.75rem; height: 1.75rem }
}
