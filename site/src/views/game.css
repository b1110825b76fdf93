/* Where each part of a game goes. In a wide window the desk is beside the board, and in a narrow one
   everything is in one column. No other sheet asks which it is. */

.game {
  /* The rows share whatever height the header and the picture leave. */
  --row-height: clamp(1.55rem, (100dvh - 18rem) / var(--rows), 2.9rem);
  display: grid;
  grid-template-columns: minmax(0, 1fr) 25rem;
  gap: 1.25rem;
  align-items: start;
}

/* The game takes the focus as it opens, which mustn't scroll the title away. */
.game { scroll-margin-top: 100vh }
.game:focus { outline: none }

.board {
  overflow: hidden;
  isolation: isolate;
  border: 1px solid var(--rule);
  border-radius: calc(var(--radius) * 1.5);
  background: var(--card);
  box-shadow: 0 8px 30px -14px rgb(60 35 10 / 0.35);
}

.desk { display: flex; flex-direction: column; gap: 0.6rem; max-height: max(100dvh - 4.5rem, 32rem) }
.desk > :global(*) { flex: none }

/* A long list scrolls by itself, so the grid and the buttons stay in sight. */
.desk > .papers {
  --papers-padding: 3px;
  display: grid;
  gap: 0.6rem;
  flex: initial;
  overflow-y: auto;
  margin: calc(-1 * var(--papers-padding));
  padding: var(--papers-padding);
  scrollbar-width: thin;
}

.dock { display: none }
.player { min-height: 2.7rem }
.overlay { z-index: 6; width: 25rem }
.primer { display: grid; gap: 0.4rem; justify-items: start; padding: 0.5rem 0.25rem }

/* It has room for three lines, so that the remarks stay still as it changes. */
.message {
  min-height: 5.1rem;
  margin: 0;
  padding: 0.6rem 0.85rem;
  border-radius: var(--radius);
  background: var(--muted);
  font-size: 0.93rem;
  line-height: 1.38;
  align-content: center;
  scroll-margin-block: 3.5rem 0.5rem;
}

.tone-helpful { background: var(--highlight) }
.tone-worried { background: var(--worry) }
.tone-glad { min-height: 0; background: color-mix(in srgb, var(--true) 14%, var(--card)) }

/* layout.stet has the same query, and a test in layout.tests fails if they differ by a pixel. */
@media (max-width: 56rem) {
  .game { --row-height: clamp(1.8rem, (100dvh - 29rem) / var(--rows), 2.6rem); grid-template-columns: minmax(0, 1fr); gap: 0.6rem }

  /* The papers scroll with the page. */
  .desk > .papers { --papers-padding: 0px; overflow-y: visible }

  /* A bar comes under the board, and sticks to the bottom of the window. */
  .bar {
    position: sticky;
    bottom: 0;
    z-index: 5;
    padding: 0.35rem 0.4rem;
    border: 1px solid var(--rule);
    border-radius: var(--radius);
    background: var(--card);
    box-shadow: 0 -4px 14px -8px rgb(0 0 0 / 0.3);
  }

  /* The dock covers this much of the window, with a line to spare for a remark that wraps. */
  .dock { display: block; padding-bottom: 0 }
  .game { --dock-height: calc(5.5rem + var(--quotes) * 1.5rem) }

  /* The playback leaves the desk to take the dock's place. It has room for the longest caption, so
     that Stop stays still. */
  .desk { display: contents }
  .board { order: -2 }
  .player { order: -1; min-height: 4.7rem }

  /* Among the papers, a warning floats at the bottom of the window, and they keep clear of it. */
  .overlay { inset-inline: 0.5rem; width: auto }
  .warned .papers { --warning-room: 5.5rem; padding-bottom: var(--warning-room) }
  .warned .papers :global(:is(button, .way)) { scroll-margin-bottom: var(--warning-room) }
}
