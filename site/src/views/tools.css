.tools { display: flex; flex-wrap: wrap; align-items: center; gap: 0.25rem }
.hint, .onward { min-width: 7.6rem; margin-right: auto }
.hint { border: 1px solid var(--input) }

/* With less padding, the buttons stay in one row on most phones. */
@media (max-width: 25rem) {
  .tools > :not(.icon) { padding-inline: 0.5rem }
}
