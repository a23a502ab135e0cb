.drawing {
  --ink: #26221c;
  --floor: light-dark(#e9e1cf, #35312a);
  overflow: hidden;
  border: 1px solid var(--border);
  border-radius: var(--radius);
}

svg { display: block; width: 100%; background: radial-gradient(var(--border) 1px, #0000 1.3px) 0 0 / 18px 18px, var(--card) }
text { fill: var(--words); text-anchor: middle }

/* The padding on the right leaves room for the zoom buttons. */
.floor { display: grid; align-items: center; width: 100%; min-height: 3.1rem; margin: 0; padding: 0 8.5rem 0 1rem; background: var(--floor); font-size: .85rem; line-height: 1.25 }

.block { --words: var(--ink); text-decoration: none; outline: none }
.body { fill: oklch(.87 .085 var(--hue)) }
.band { fill: oklch(.76 .12 var(--hue)) }
.edge { fill: none; stroke: var(--ink); stroke-width: 1.4; stroke-linejoin: round }
.block:hover .edge { stroke-width: 2.6 }
.block:focus-visible .edge { stroke: var(--ring); stroke-width: 4 }

.title { font-size: 16px; font-weight: 700 }
.detail { font-size: 13px }

/* Without this, two names that are written right to left would change places around an arrow. */
.detail tspan { unicode-bidi: isolate }

.foot { fill: var(--ink); font-size: 12.5px }

circle { fill: #fffdf7; stroke: var(--ink) }
.step { fill: var(--ink); font-size: 12px; font-weight: 700 }
.tag { fill: var(--amber) }
.tag-words { fill: var(--ink); font-size: 10px; font-weight: 700; letter-spacing: .08em }

.stuck .body { fill: oklch(.88 .025 var(--hue)) }

/* The subject looks like a screen in the gallery, lit or dark. */
.subject { --words: var(--phosphor) }
.subject .body { fill: var(--phosphor-glass) }
.subject .edge { stroke: light-dark(var(--ink), #8a8475) }
.subject.stuck { --words: #d9d4c7 }
.subject.stuck .body { fill: #34322e }

.block:is(.lost, .gap) { --words: var(--foreground) }
.block:is(.lost, .gap) .edge { stroke-dasharray: 6 4 }
.block.lost .body { fill: var(--warning-soft) }
.block.lost .edge { stroke: var(--warning) }
.block.gap { --words: var(--destructive) }
.block.gap .body { fill: var(--destructive-soft) }
.block.gap .edge { stroke: var(--destructive) }

/* A block whose step hasn't come yet hovers faintly, and then drops into place. */
.block.ahead { opacity: .1; translate: 0 -18px }

@media (prefers-reduced-motion: no-preference) {
  .block { transition: opacity .3s, translate .3s ease-in; animation: drop .3s min(var(--row) * 80ms, 1s) ease-in backwards }
}

@keyframes drop { from { opacity: 0; translate: 0 -18px } }
