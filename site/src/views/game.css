.game {
  /* The rows share whatever height the header and the picture leave. */
  --row-height: clamp(1.55rem, (100dvh - 18rem) / var(--rows), 2.9rem);
  display: grid;
  grid-template-columns: minmax(0, 1fr) 25rem;
  gap: 1.25rem;
  align-items: start;
}

/* The game takes the focus as it opens, which mustn't scroll the title away. */
.game { scroll-margin-top: 100vh }
.game:focus { outline: none }

.board {
  overflow: hidden;
  isolation: isolate;
  border: 1px solid var(--rule);
  border-radius: calc(var(--radius) * 1.5);
  background: var(--card);
  box-shadow: 0 8px 30px -14px rgb(60 35 10 / 0.35);
}

.desk { display: flex; flex-direction: column; gap: 0.6rem }
.desk > :global(*) { flex: none }
.papers { display: grid; gap: 0.6rem }
.primer { display: grid; gap: 0.4rem; justify-items: start; padding: 0.5rem 0.25rem }

/* It has room for three lines, so that the remarks stay still as it changes. */
.message {
  min-height: 5.1rem;
  margin: 0;
  padding: 0.6rem 0.85rem;
  border-radius: var(--radius);
  background: var(--muted);
  font-size: 0.93rem;
  line-height: 1.38;
  align-content: center;
  scroll-margin-block: 3.5rem 0.5rem;
}

.tone-helpful { background: var(--highlight) }
.tone-worried { background: var(--worry) }
.tone-glad { min-height: 0; background: color-mix(in srgb, var(--true) 14%, var(--card)) }

/* Beside the grid, a long list scrolls by itself, so the grid and the buttons stay in sight. */
@media not (max-width: 56rem) {
  .desk { max-height: max(100dvh - 4.5rem, 32rem) }
  .papers { --papers-padding: 3px }
  .desk > .papers { flex: initial; overflow-y: auto; margin: -3px; padding: var(--papers-padding); scrollbar-width: thin }
}

@media (max-width: 56rem) {
  .game { --row-height: clamp(1.8rem, (100dvh - 29rem) / var(--rows), 2.6rem); grid-template-columns: minmax(0, 1fr); gap: 0.6rem }

  /* The dock covers this much of the window, with a line to spare for a remark that wraps. */
  .game { --dock-height: calc(5.5rem + var(--quotes) * 1.5rem) }

  /* Among the papers, a warning floats at the bottom of the window, and they keep clear of it. */
  .warned .papers { --warning-room: 5.5rem; padding-bottom: var(--warning-room) }
  .warned .papers :global(:is(button, .way)) { scroll-margin-bottom: var(--warning-room) }

  /* The playback takes the dock's place under the board, and can stick to the window from there. */
  .desk { display: contents }
  .board { order: -2 }
}
