.catalogue { padding: 1rem 1.25rem; border: 1px solid var(--border); border-radius: var(--radius); background: var(--background) }
.catalogue h2 { margin-bottom: .75rem }
.badges { display: inline-flex; gap: .3rem }

.catalogue :global(td:has(.job)) { min-width: 4rem }
.catalogue :global(td:has(.item-link)) { min-width: 7.25rem }

/* A track that can shrink to nothing stops a name from widening its cell. */
.job { display: grid; grid-template-columns: minmax(0, max-content); overflow-x: clip }
