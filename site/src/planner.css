header, .allowance { display: flex; flex-wrap: wrap; align-items: center; justify-content: space-between; gap: .5rem .8rem }
h3 { margin: 1.5rem 0 .5rem }
.summary { margin: .75rem 0; font-size: 1.1rem }

ol { margin: 0; padding: 0; list-style: none }

.finds { display: grid; gap: .5rem; margin-bottom: .75rem }
.finds > li {
  display: grid;
  grid-template-columns: 1.2rem minmax(0, 2fr) minmax(0, 3fr);
  align-items: center;
  gap: .4rem .8rem;
  padding: .7rem .9rem;
  border: 1px solid var(--border);
  border-radius: var(--radius);
  background: var(--card);
  counter-increment: find;
}
.finds > li::before { content: counter(find) "."; color: var(--muted-foreground); white-space: nowrap }
.finds p { margin: 0 }
.tool small { display: block }
.finds :global(.chips a) { background: var(--amber-glass); color: var(--amber) }

@media (width < 44rem) {
  .finds > li { grid-template-columns: 1.2rem minmax(0, 1fr) }
  .finds > li > :global(*) { grid-column: 2 }
}
