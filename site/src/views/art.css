.hat-shape {
  fill: var(--hat);
  stroke: color-mix(in oklab, var(--hat), black 45%);
  stroke-width: 1.1;
  stroke-linejoin: round;
}

.trim { fill: #fff6e4 }

.hat-icon { display: block; width: 100%; overflow: visible }
.ornament-icon { width: 1.15rem; flex: none }

.fern, .iron { fill: none; stroke-linecap: round; stroke-linejoin: round }
.fern { stroke: light-dark(#3d7a3f, #7cc07a); stroke-width: 2 }
.iron { stroke: light-dark(#4a3a30, #b9a898); stroke-width: 1.6 }
.flame { fill: #ffd166; stroke: #4a3a30; stroke-width: 1.2; stroke-linejoin: round }
.brass { fill: #d9a441; stroke: #6b4a17; stroke-width: 1.2; stroke-linejoin: round }
