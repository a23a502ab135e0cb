header { display: flex; flex-wrap: wrap; align-items: center; gap: .4rem .8rem }

.actions { flex-wrap: wrap; justify-content: end }
.kind { display: flex; align-items: center; gap: .3rem; color: var(--muted-foreground); font-size: .9rem }
.note { margin: .3rem 0 0; color: var(--muted-foreground); font: italic 1.15rem/1.35 var(--font-heading) }
.verdict { margin: .5rem 0 .75rem }

/* The tabs hold names, so they wrap where they would have scrolled. */
.rescues { flex-wrap: wrap; row-gap: 0 }
.rescues :global([role="tab"]) { max-width: 100%; height: auto; padding-block: .4rem; text-align: start; white-space: normal }
.chosen { margin: 0; padding: .75rem 0 0 }

.supposing {
  display: flex;
  flex-wrap: wrap;
  align-items: center;
  justify-content: space-between;
  gap: .4rem 1rem;
  margin: 0 0 .75rem;
  padding: .4rem .5rem .4rem .8rem;
  border-radius: var(--radius);
  background: var(--warning-soft);
}
.supposing button { max-width: 100%; height: auto; overflow-x: clip; white-space: normal }
