h2 { margin: 0 }
p { margin: .25rem 0 .75rem; font-size: .85rem }

ol { display: grid; gap: .4rem; margin: 0; padding: 0; list-style: none }

a {
  display: grid;
  grid-template-columns: auto minmax(0, 1fr);
  column-gap: .7rem;
  padding: .55rem .7rem;
  border: 1.5px dashed var(--input);
  border-radius: var(--radius);
  color: inherit;
  line-height: 1.3;
  text-decoration: none;
}
a > * { grid-column: 2 }
a:hover, a[aria-current] { border-color: var(--warning-mark); background: var(--warning-soft) }
a[aria-current] { border-style: solid }
a > small { color: var(--muted-foreground) }

.heading { display: flex; flex-wrap: wrap; align-items: center; gap: 0 .4rem }

.score { grid-area: 1 / 1 / 4; align-self: center; min-width: 1.6rem; font: 1.9rem/1 var(--font-heading); color: var(--warning); text-align: center }
.scoreless a:not(:hover, [aria-current]) { border-color: var(--border) }
.scoreless .score { color: var(--muted-foreground) }

.revives { display: flex; flex-wrap: wrap; gap: 0 .25rem }
.revives span { display: grid; margin-top: .3rem; padding: .2rem .4rem; border-radius: 5px; background: var(--amber-glass); color: var(--amber) }
