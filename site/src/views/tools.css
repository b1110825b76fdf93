.tools { display: flex; align-items: center; gap: 0.25rem }
.hint, .onward { min-width: 7.6rem; margin-right: auto }
.hint { border: 1px solid var(--input) }
