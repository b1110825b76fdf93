.rules { display: grid; grid-template-columns: 1fr 7.2rem; gap: 0.9rem; align-items: center; font-size: 0.86rem; line-height: 1.35 }
ul { display: grid; gap: 0.35rem; margin: 0; padding-left: 1rem }
li { margin: 0 }

figure { margin: 0 }
figcaption { margin-top: 0.3rem; color: var(--muted-foreground); font-size: 0.74rem; text-align: center }
.paper { fill: var(--card); stroke: var(--rule) }
.niche { fill: var(--niche) }
.lines { stroke: var(--rule) }
.hollow { fill: var(--hollow) }
.track { fill: none; stroke: var(--hat); stroke-width: 2.5; opacity: 0.6 }

.how { width: min(36rem, 100vw - 1rem); max-width: none }
.how p { font-size: 0.92rem }
h2:focus { outline: none }
.keys { font-size: 0.86rem }

@media (hover: none) {
  .keys { display: none }
}
