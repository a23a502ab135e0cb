.masthead { display: flex; flex-wrap: wrap; align-items: center; gap: .5rem 1.5rem; padding: .7rem var(--margin) .4rem; background: var(--wall) }

h1 { display: flex; align-items: center; gap: .6rem; margin: 0; font-size: 1.4rem; font-weight: 500; letter-spacing: 0 }
h1 :global(svg) { color: var(--amber) }

nav { display: flex; gap: .25rem }
nav a { padding: .3rem .7rem; border-radius: var(--radius); color: var(--muted-foreground); text-decoration: none }
nav a:is(:hover, [aria-current]) { background: var(--secondary); color: var(--foreground) }

.finder { width: 14rem; min-width: 0 }

@media (width < 44rem) {
  .actions, .finder { width: 100% }
}
