.sky-top { stop-color: light-dark(#9ccbe0, #141c3a) }
.sky-low { stop-color: light-dark(#fbe9cd, #54466a) }
.haze { stop-color: light-dark(#f4f1ea, #3a3d55) }
.sun { fill: light-dark(#fff6d6, #e9ecf8) }
.far { fill: light-dark(#a9bfd0, #363a62) }
.near { fill: light-dark(#8aa9b3, #2a3050) }

.rock { fill: light-dark(#d9a676, #6b5560) }
.rock-shade { fill: light-dark(#c48c5e, #584552) }
.rock-light { fill: light-dark(#e8bd90, #7c6570) }
.stratum { fill: light-dark(#cd9667, #604b58) }
.crack { fill: none; stroke: light-dark(#b57e52, #4d3c49); stroke-width: 1.6; stroke-linecap: round; stroke-linejoin: round }

.niche-rim { fill: light-dark(#e8bd90, #806a73) }
.niche { fill: light-dark(#5b4030, #211a24) }
.niche-step { fill: light-dark(#8f6340, #3a2d38) }
.glow { fill: #ffe08a; opacity: 0.4; filter: blur(3px) }

.chain { fill: none; stroke: light-dark(#6d5a4c, #a99ca3); stroke-width: 2; stroke-dasharray: 4 2.5 }
.bolt { fill: light-dark(#4a3a30, #bdb2b8) }
.shadow { fill: black; opacity: 0.14 }
.strut { fill: none; stroke: light-dark(#6a4527, #35261f); stroke-width: 3.5; stroke-linejoin: round }
.plank { fill: light-dark(#94602f, #b0825a); stroke: light-dark(#57371a, #35261f); stroke-width: 1.2 }

.ledge { fill: light-dark(#b4835a, #4d3e4b) }
.grass { fill: light-dark(#7fae5c, #42694f) }
.pine { fill: light-dark(#3f7554, #274a3f) }

.clouds { fill: var(--card); animation: drift 90s linear infinite }
@keyframes drift { to { translate: -800px 0 } }

@media (prefers-reduced-motion: reduce) {
  .clouds { animation: none }
}
