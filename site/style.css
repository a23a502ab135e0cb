@import "stet/look";

@palette { color: #a8570f; gray: warm; buttons: ink }

:root {
  --font-heading: "Iowan Old Style", "Palatino Linotype", Palatino, Charter, "Liberation Serif", serif;
  --font-size: 15px;
  --radius: 8px;
  --margin: clamp(1rem, 2.2vw, 2rem);
  --paper: light-dark(#f8f4ea, #211f1c);

  /* The gallery's wall is dark in both themes, so that its screens can glow. */
  --wall: #171614;
  --phosphor: #7df5ac;
  --amber: #ffc14d;

  /* What each of those two glows on. */
  --phosphor-glass: #123423;
  --amber-glass: #33260c;
}

/* A name may have no spaces. Only `anywhere` lets a flex item or a cell be narrower than a word. */
html, body { background: var(--paper); overflow-wrap: anywhere }

/* Letters or emoji can be joined into one character that's wider than a phone. That's cut off. */
:where(h2, p, strong, small, .item-link, [role="tab"], [role="option"], [role="tooltip"], .news [data-kind], .news span) {
  min-width: 0;
  overflow-x: clip;
}

h2, h3 { font-family: var(--font-heading); letter-spacing: 0 }
h2 { font-size: 1.45rem }
h3 { font-size: 1.2rem }
.screen-title { margin: 0; font-size: 2.2rem; line-height: 1.1 }

/* A dialog that hangs from the top keeps its fields in place when a hint or a refusal appears. */
.hanging { max-height: calc(100dvh - 3rem); margin-top: 1.5rem }

.actions { display: flex; align-items: center; gap: .4rem; margin-inline-start: auto }

.explorer {
  display: grid;
  grid-template-columns: minmax(0, 1fr) 19rem;
  align-items: start;
  gap: 2rem;
  max-width: 110rem;
  margin: 0 auto;
  padding: 1.25rem var(--margin) 4rem;
}

/* A track that can shrink to nothing stops a name from widening the cell or the row that it's in. */
.item-link { display: inline-grid; grid-template-columns: auto minmax(0, max-content); align-items: center; gap: .4rem; vertical-align: middle; color: inherit; font-weight: 500; text-decoration: none }
.item-link:hover { text-decoration: underline }

@media (width < 62rem) {
  .explorer { grid-template-columns: minmax(0, 1fr) }
}
