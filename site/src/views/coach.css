.trouble { color: var(--wrong) }
.hint { outline: 2px solid var(--hinted) }
.hint header { display: flex; justify-content: space-between; align-items: center }
.hint h2 { display: flex; align-items: center; gap: 0.35rem; color: var(--hinted) }
.hint .scratch p { flex-basis: 10rem }
.conclusion { font-weight: 700 }
.note .triumph { font-size: 1.8rem; color: var(--primary-text) }
.words { display: grid; gap: 0.5rem }
