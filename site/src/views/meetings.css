.meetings { display: grid; gap: 0.3rem }
h2 { margin: 0.2rem 0.25rem 0; font-size: 1.05rem }

.entry { border: 1px solid var(--rule); border-radius: var(--radius); background: var(--card); font-size: 0.9rem }
.met { margin: 0; padding: 0.4rem 0.6rem; color: var(--muted-foreground); line-height: 1.3 }

/* An open list's title and remarks stay above its ways. They have room for each remark to wrap, but
   never take more than half of the window, and a way is scrolled clear of all that room. */
.entry { --head-room: min(3.5rem + var(--pair-quotes) * 2.3rem, 50dvh) }
.head { display: flex; flex-direction: column; border-radius: inherit; background: inherit }
.pinned { position: sticky; top: calc(-1 * var(--papers-padding, 0px)); z-index: 1; max-height: var(--head-room); border-radius: var(--radius) var(--radius) 0 0; box-shadow: 0 1px 0 var(--rule), 0 5px 6px -5px rgb(0 0 0 / 0.3) }
.pinned .opener { outline-offset: -2px }
.pinned + .impossible { padding-top: 0.4rem }
.way, .way button { scroll-margin-block: calc(var(--head-room) + 0.5rem) 0.25rem }

.opener { flex: none; display: flex; align-items: center; gap: 0.3rem; width: 100%; min-height: 2.1rem; padding: 0 0.6rem 0 0.4rem; border-radius: inherit }
.opener small { margin-left: auto; color: var(--muted-foreground) }

ul { margin: 0; padding: 0; list-style: none }

.way {
  display: grid;
  grid-template-columns: minmax(0, 1fr) auto auto;
  align-items: center;
  margin: 0;
  padding: 0.1rem 0.25rem 0.1rem 0.6rem;
  border-top: 1px solid var(--rule);
  font-variant-numeric: tabular-nums;
  line-height: 1.3;
}

.previewed { background: color-mix(in srgb, var(--muted) 60%, transparent) }
.picked { background: var(--highlight) }
.way:last-child { border-radius: 0 0 var(--radius) var(--radius) }
.way button { padding-inline: 0.5rem }
.reason { grid-column: 1 / -1; margin: 0 0.35rem 0.3rem 0; padding-left: 0.5rem; border-left: 3px solid var(--highlight); color: var(--muted-foreground); font-size: 0.85rem }
.struck .name { text-decoration: line-through; opacity: 0.65 }

.impossible { margin: 0; padding: 0 0.6rem 0.4rem; color: var(--false); line-height: 1.3 }
.entry:has(.impossible) { border-color: var(--false); background: color-mix(in srgb, var(--false) 7%, var(--card)) }

@media (forced-colors: active) {
  .picked { outline: 3px solid Highlight; outline-offset: -3px }
}

@media (pointer: coarse) {
  .opener { min-height: 2.75rem }
}
