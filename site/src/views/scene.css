.scene { display: block; width: 100% }

.clock rect { fill: var(--card); opacity: 0.88 }
.clock text { fill: var(--foreground); font: 700 17px var(--font-heading); text-anchor: middle }

.bubble { fill: #fffdf7; filter: drop-shadow(0 1px 1px rgb(0 0 0 / 0.35)) }
.bubble text { fill: #2b211c; font: italic 600 15px var(--font-heading); text-anchor: middle }

.somewhere > path { stroke: var(--dot, var(--hat)); stroke-width: 3.5; stroke-linecap: round; stroke-dasharray: 0.1 7 }

.legs, .arm, .mouth { fill: none; stroke-linecap: round; stroke-linejoin: round }
.legs { stroke: light-dark(#33303d, #191722); stroke-width: 4.5 }
.pack { fill: #6f5a3e; stroke: #40321f }
.coat { fill: color-mix(in oklab, var(--hat), white 18%); stroke: color-mix(in oklab, var(--hat), black 45%) }
.arm { stroke: color-mix(in oklab, var(--hat), black 25%); stroke-width: 4 }
.face { fill: var(--skin); stroke: color-mix(in oklab, var(--skin), black 40%) }
.ink { fill: #2b211c }
.mouth { stroke: #2b211c; stroke-width: 1.1 }
.sweat { fill: #bfe6ff; stroke: #4f93bd; stroke-width: 0.8 }

.figure { --skin: #f6d2b0 }
.figure.hat-blue, .figure.hat-purple { --skin: #c99068 }
.figure.hat-green { --skin: #e3b184 }

@media (prefers-reduced-motion: no-preference) {
  .mood-walking .body { animation: teeter 1.1s ease-in-out infinite alternate }
  .mood-hiding .body { animation: tremble 0.22s linear infinite alternate }
  .mood-frozen .body { animation: tremble 0.07s linear infinite alternate }
  .bubble { animation: pop 0.25s ease-out }
  .sweat { animation: drip 0.9s ease-in infinite }
}

@keyframes pop { from { scale: 0.3; opacity: 0 } }
@keyframes teeter { from { rotate: -2.5deg } to { rotate: 3.5deg } }
@keyframes tremble { from { translate: -0.6px 0 } to { translate: 0.6px 0 } }
@keyframes drip { to { translate: 2px 12px; opacity: 0 } }
