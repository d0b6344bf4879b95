.settings { display: grid; grid-template-columns: repeat(auto-fit, minmax(min(100%, 19rem), 1fr)); gap: 1rem }
.sheet { gap: 0.75rem }

header { display: flex; align-items: center; gap: 0.4rem; min-height: 2.5rem }
h2 { flex: 1 }
.skill { color: var(--tone) }
.icon { width: 2.5rem; height: 2.5rem }
p { font-size: 0.95rem }

.paces { display: grid; grid-template-columns: 1fr 1fr; gap: 0.4rem }
.paces button { min-height: 2.25rem }
.paces [aria-pressed="true"] { background: var(--chalk); color: var(--ink); font-weight: 700 }

.run-short { grid-column: 1 / -1; gap: 0.4rem }
