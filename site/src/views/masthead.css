.masthead { display: flex; flex-wrap: wrap; align-items: center; gap: 0.3rem 0.6rem; padding-block: 0.6rem }
h1 { margin: 0 auto 0 0; font-size: 1.6rem; letter-spacing: -0.01em }

.levels { display: flex; padding: 3px; border: 1px solid var(--rule); border-radius: 99px; background: var(--muted) }
.levels a { padding: 0.25rem 0.8rem; border-radius: 99px; color: var(--muted-foreground); font-size: 0.88rem; text-decoration: none }
.levels a:hover { color: var(--foreground) }
.levels a[aria-current] { background: var(--card); color: var(--foreground); font-weight: 600; box-shadow: 0 1px 3px rgb(0 0 0 / 0.2) }

.numbers, .current, .solved { display: flex; align-items: center }
.current { justify-content: center; gap: 0.2rem; min-width: 3.6rem; font: 600 1rem var(--font-heading); white-space: nowrap }
.solved { color: var(--true) }

@media (max-width: 40rem) {
  .masthead { justify-content: space-between; gap: 0.3rem 0.1rem }
  h1 { flex: 1 0 70%; font-size: 1.3rem }
  .levels a { padding-inline: 0.55rem; font-size: 0.82rem }
}
