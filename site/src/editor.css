.editor { width: 35rem }

.segmented { display: flex; flex-wrap: wrap; width: 100% }
.segmented button { flex: 1 0 auto }

.code-field { display: grid; gap: .35rem }

.emblems { display: flex; flex-wrap: wrap; gap: .25rem }
.emblems span { width: 100% }
.emblems [aria-pressed="true"] { background: var(--phosphor-glass); color: var(--phosphor) }

.hint { margin: 0; padding: .4rem .8rem; border-radius: var(--radius); background: var(--warning-soft) }
.remove { margin-inline-end: auto }
