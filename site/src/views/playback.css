.playback { display: grid; grid-template-columns: 8.6rem 1fr; gap: 0.75rem; align-items: center }
.story { margin: 0; font: italic 0.95rem / 1.3 var(--font-heading) }
