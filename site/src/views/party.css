.party { display: grid; gap: 0.4rem; scroll-margin: 3px }

.hiker {
  position: relative;
  display: grid;
  grid-template-columns: 4.4rem 1fr 1.9rem;
  align-items: center;
  border: 1px solid var(--rule);
  border-radius: var(--radius);
  background: var(--card);
}

.hiker:hover { border-color: var(--hat) }

.hiker.chosen {
  border-color: var(--hat);
  box-shadow: 0 0 0 1.5px var(--hat);
  background: color-mix(in srgb, var(--hat) 7%, var(--card));
}

.choose { display: grid; justify-items: center; gap: 0; padding: 0.4rem 0; line-height: 1.15; position: static }
.choose strong { font-size: 0.85rem }
.choose small { font-size: 0.7rem; color: var(--muted-foreground) }
.portrait { width: 1.9rem }

/* The whole card chooses its hiker. */
.choose::after { content: ""; position: absolute; inset: 0 }
.clear { position: relative; color: var(--muted-foreground) }

ul { margin: 0; padding: 0.35rem 0; list-style: none }

.remark {
  display: grid;
  grid-template-columns: 1.25rem 1fr;
  margin: 0;
  padding: 0.1rem 0.25rem;
  border-radius: 5px;
  font-family: var(--font-heading);
  font-size: 0.95rem;
  line-height: 1.3;
}

.remark > span { display: flex; align-items: center; height: 1.3em }
.undecided::before { content: ""; width: 0.5rem; height: 0.5rem; margin-left: 0.2rem; border: 1.5px solid var(--input); border-radius: 50% }
.verdict-yes { color: var(--muted-foreground) }
.verdict-yes > span { color: var(--true) }
.verdict-no { color: var(--false); background: color-mix(in srgb, var(--false) 10%, transparent) }
.cited { color: var(--foreground); background: var(--highlight) }

.pair-quotes { display: grid; grid-template-columns: auto minmax(0, 1fr); gap: 0.25rem; overflow-y: auto; margin: 0; padding: 0 0.25rem 0.35rem 0.6rem; font-size: 0.88rem; line-height: 1.3; scrollbar-width: thin }
.pair-quotes :is(dt, dd, ul) { margin: 0; padding: 0; font-size: inherit }
.pair-quotes .remark { grid-template-columns: 1.1rem 1fr; padding-block: 0; font-size: inherit }

/* The dock has a button for each hat. */
.hats { display: grid; grid-auto-flow: column; grid-auto-columns: 1fr; gap: 0.25rem }
.hats button { display: flex; align-items: center; justify-content: center; min-height: 2.6rem; border-radius: 8px; color: var(--muted-foreground) }
.hats [aria-pressed="true"] { background: color-mix(in srgb, var(--hat) 14%, transparent); box-shadow: inset 0 0 0 2px var(--hat) }

/* Forced colors take away tints and shadows. */
@media (forced-colors: active) {
  .cited { forced-color-adjust: none; background: Highlight }
  .cited, .cited span, .cited :global(.hat-name) { color: HighlightText }
  .cited .undecided::before { border-color: currentColor }
  .hiker.chosen { outline: 2px solid CanvasText }
  .chosen small { color: inherit }
}
