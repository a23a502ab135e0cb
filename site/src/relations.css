.relations { display: grid; grid-template-columns: repeat(auto-fit, minmax(min(19rem, 100%), 1fr)); gap: 1rem 1.25rem; margin-top: 1.25rem }

section { padding: .9rem 1.1rem 1.1rem; border: 1px solid var(--border); border-radius: var(--radius); background: var(--card) }
h3 { margin: 0 }
p { margin: .5rem 0 }

.ways { margin: 0; padding: 0; list-style: none }
.ways li { display: flex; flex-wrap: wrap; align-items: center; justify-content: space-between; gap: .2rem 1rem; padding: .35rem 0; border-top: 1px solid var(--border) }

.effect .exhibits :global(a) { background: light-dark(var(--wall), #4b4538); color: #f3eee0 }
