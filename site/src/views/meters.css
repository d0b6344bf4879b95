.meters { display: grid; grid-template-columns: 1fr 1fr; gap: 1rem; font-size: 0.9rem }
.meter { display: grid; align-content: start; gap: 0.25rem }
strong { color: var(--tone) }
.level { color: var(--faint) }
.move { font-weight: 600 }

/* The two steps of a level sit close together. */
.ladder { display: flex; gap: 1px; height: 0.6rem }
.ladder span { flex: 1; border-radius: 3px 0 0 3px; background: var(--raised); transition: background 0.6s }
.ladder span:nth-child(even) { margin-right: 3px; border-radius: 0 3px 3px 0 }
.ladder span.reached { background: var(--tone) }
