.tally { display: grid; grid-template-columns: 1fr; gap: 0.4rem; margin: 0 }
.tally > div { display: grid; grid-template-columns: 9rem 1fr; align-items: center }
dt { color: var(--chalk); font-size: 0.95rem }
dd { display: flex; align-items: center; gap: 0.5rem; margin: 0; color: var(--tone); font-weight: 700 }
.bar { min-width: 3px; height: 1rem; border-radius: 2px 5px 5px 2px; background: var(--tone) }
.unmade dt, .unmade dd { color: var(--faint); font-weight: 400 }
