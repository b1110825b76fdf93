/* The gutter is the same share of the width as in the picture, so each column is under its plank. */
.grid {
  --gutter: 8%;
  user-select: none;
  touch-action: manipulation;
  font-variant-numeric: tabular-nums;
}

.headings, .minute { display: grid; grid-template-columns: var(--gutter); grid-auto-flow: column; grid-auto-columns: minmax(0, 1fr) }
.minutes { position: relative }
.minute { height: var(--row-height) }

.headings > div, .time {
  display: flex;
  align-items: center;
  justify-content: center;
  gap: 0.2rem;
  font-size: 0.8rem;
  color: var(--muted-foreground);
}

.now .time { color: var(--foreground); font-weight: 700; background: var(--muted) }
.solved .now .square { box-shadow: inset 0 0 0 99px color-mix(in srgb, var(--primary) 12%, transparent) }
.headings { height: 1.9rem; font-weight: 600 }
.headings .niche { background: var(--niche); color: var(--foreground) }

.square {
  position: relative;
  display: flex;
  align-items: center;
  justify-content: center;
  border-top: 1px solid var(--rule);
  border-left: 1px solid var(--rule);
  cursor: pointer;
  scroll-margin-bottom: var(--dock-height, 0);
}

.middle { position: absolute; inset: 14% 18%; border-radius: 45% }
.square.ground { background: var(--ground) }
.square.niche { background: var(--niche) }

/* A dot shows where the chosen hiker could still have been. */
.square.dotted::before {
  content: "";
  position: absolute;
  inset: 2px;
  border-radius: 6px;
  background:
    radial-gradient(circle, var(--dot, color-mix(in srgb, var(--hat) 65%, transparent)) 2.5px, transparent 3.2px),
    color-mix(in srgb, var(--hat) 9%, transparent);
}

.square.faulty { background: color-mix(in srgb, var(--destructive) 22%, transparent); box-shadow: inset 0 0 0 2px var(--destructive) }
.square.hinted { background: var(--highlight); box-shadow: inset 0 0 0 2px var(--highlight-edge) }
.square.hinted::before { display: none }
.grid:focus-visible { outline: none }
.grid:focus-visible .cursor { z-index: 3; outline: 3px solid var(--hat); outline-offset: -2px; border-radius: 6px }
.solved .square { cursor: default }

.token, .faint {
  position: relative;
  z-index: 2;
  flex: 0 1 calc(var(--row-height) * 0.95);
  min-width: 0;
  pointer-events: none;
}

.faint { opacity: 0.5 }
.hinted .faint { opacity: 0.7 }

/* Another hat in a hint's cell steps back, so it's clear whose the hint is about. */
.hinted .token:not(.meant) { opacity: 0.3 }
.square.dotted:has(.faint)::before { content: none }

/* A hat that follows from the marks is smaller than one that the player put there. */
.grid:not(.solved) .token:not(.marked) > :global(svg) { scale: 0.74 }

.token.aside::before {
  content: "";
  position: absolute;
  inset: -12% 0 -8%;
  z-index: -1;
  border-radius: 50% 50% 3px 3px / 70% 70% 3px 3px;
  background: var(--hollow);
}

.tracks {
  position: absolute;
  z-index: 1;
  inset: 0 0 0 var(--gutter);
  width: calc(100% - var(--gutter));
  height: 100%;
  pointer-events: none;
}

.tracks path {
  fill: none;
  stroke: var(--hat);
  stroke-width: 2.5;
  stroke-linecap: round;
  opacity: 0.55;
  vector-effect: non-scaling-stroke;
}

.tracks .chosen, .solved .tracks path { stroke-width: 3.5; opacity: 0.85 }

/* Forced colors take away tints, gradients and shadows. */
@media (forced-colors: active) {
  .square.dotted::before { forced-color-adjust: none; background: radial-gradient(circle, CanvasText 2.5px, transparent 3.2px) }
  .square.faulty { outline: 3px dashed CanvasText; outline-offset: -3px }
  .square.hinted { outline: 5px double Highlight; outline-offset: -4px }
  .token.aside::before { border: 2px solid CanvasText }
}

@media (max-width: 40rem) {
  .headings > div, .time { font-size: 0.68rem }
  .token + .token, .token + .faint, .faint + .faint { margin-left: -0.4rem }
}
