.playback { display: grid; grid-template-columns: 8.6rem 1fr; gap: 0.75rem; align-items: center; min-height: 2.7rem }
.story { margin: 0; font: italic 0.95rem / 1.3 var(--font-heading) }

/* On a phone it stays in sight with the picture. It has room for the longest caption, so that Stop
   stays still. */
@media (max-width: 56rem) {
  .playback {
    order: -1;
    position: sticky;
    bottom: 0;
    z-index: 5;
    min-height: 4.7rem;
    padding: 0.35rem 0.4rem;
    border: 1px solid var(--rule);
    border-radius: var(--radius);
    background: var(--card);
    box-shadow: 0 -4px 14px -8px rgb(0 0 0 / 0.3);
  }
}
