.books { margin: 0 }
.fares { color: var(--yellow) }
.owed { color: #c9a7ff }
.bar { display: flex; gap: 2px; height: 0.6rem; overflow: hidden; border-radius: 1rem }
.bar span { background: currentColor }
figcaption { margin-top: 0.35rem; color: var(--faint); font-size: 0.85rem }
b:first-child { color: var(--chalk) }
