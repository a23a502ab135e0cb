.workbench { display: grid; grid-template-columns: minmax(0, 1fr) 20.5rem; align-items: start; gap: 1rem 1.25rem }

header { display: flex; align-items: center; justify-content: space-between; min-height: 2rem; margin-bottom: .3rem }
h3 { margin: 0 }

ol, ul { margin: 0; padding: 0; list-style: none }
strong, small { display: block; line-height: 1.35 }
small { color: var(--muted-foreground) }

.steps { columns: 19rem }
.steps li { counter-increment: step; break-inside: avoid }
.steps button { position: relative; display: block; width: 100%; padding: .35rem .4rem .35rem 2.3rem; border-radius: var(--radius); text-align: start; white-space: normal }
.steps button::before {
  content: counter(step);
  position: absolute;
  left: .4rem;
  display: grid;
  place-items: center;
  width: 1.4rem;
  height: 1.4rem;
  border: 1px solid;
  border-radius: 50%;
  background: var(--card);
  font-size: .8rem;
  font-weight: 700;
}
.steps button:is(:hover, [aria-current]) { background: var(--accent) }
.steps .ahead { opacity: .55 }

.breaks li { margin-bottom: .5rem; padding: .6rem .8rem; border-radius: var(--radius); background: var(--destructive-soft) }
.breaks strong { color: var(--destructive) }

/* A broad tower takes the whole width, and its steps go in columns underneath. */
.workbench.broad { grid-template-columns: minmax(0, 1fr) }

/* The drawing stays in sight beside a long list of steps. */
@media (width >= 78rem) {
  .workbench:not(.broad) > :global(.drawing) { position: sticky; top: 1rem }
}

@media (width < 78rem) {
  .workbench { grid-template-columns: minmax(0, 1fr) }
}
