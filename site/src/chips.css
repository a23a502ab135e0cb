.chips { display: flex; flex-wrap: wrap; gap: .4rem; margin: 0; padding: 0; list-style: none }
.chips :global(a) { padding: .25rem .7rem; border-radius: 1rem; background: var(--secondary) }
