@import "stet/look";

@palette { color: #a8512a; gray: warm }

:root {
  --radius: 10px;
  --font-heading: "Iowan Old Style", "Palatino Linotype", Palatino, Charter, Georgia, serif;

  --paper: light-dark(#f6efe2, #171a22);
  --card: light-dark(#fffcf5, #212530);
  --muted: light-dark(#f1e8d8, #2a2f3c);
  --secondary: light-dark(#f3e8d2, #2a2f3c);
  --rule: light-dark(#e2d6bf, #373d4c);
  --ground: light-dark(#edf2df, #222f2b);
  --niche: light-dark(#f6e7cc, #37312f);
  --hollow: light-dark(#5b4030, #0c0b10);
  --highlight: light-dark(#fdeea8, #4a4220);
  --highlight-edge: light-dark(#6b6443, #cfc48c);
  --true: light-dark(#2a7a45, #6fce8f);
  --false: light-dark(#b3261e, #ff9d94);
  --worry: color-mix(in srgb, var(--false) 11%, var(--card));
}

/* A hat has one color for drawing, and one that can be read as text. */
.hat-red { --hat: #e2483d; --hat-text: light-dark(#bb2d24, #ff8f86) }
.hat-blue { --hat: #3584dd; --hat-text: light-dark(#1c62b0, #84baf7) }
.hat-yellow { --hat: #eeb211; --hat-text: light-dark(#876200, #f5cb55) }
.hat-green { --hat: #35a05f; --hat-text: light-dark(#1c7340, #72d197) }
.hat-purple { --hat: #9a62d6; --hat-text: light-dark(#763bb5, #c9a2f3) }

/* Yellow's dots have to be darker than the hat, to show on a light page. */
.hat-yellow { --dot: light-dark(#a37500, var(--hat)) }

html, body { background: var(--paper) }

body { max-width: 75rem; margin-inline: auto; padding: 0 1.25rem 1rem }

.making { display: grid; place-content: center; height: 70dvh; color: var(--muted-foreground); font: italic 1.2rem var(--font-heading) }

@media (max-width: 40rem) {
  body { padding-inline: 0.5rem }
}
