header { display: flex; flex-wrap: wrap; align-items: baseline; justify-content: space-between; gap: 0.25rem 1rem }
header p { font-size: 0.9rem }

.charts { display: grid; grid-template-columns: repeat(auto-fit, minmax(min(100%, 17rem), 1fr)); gap: 1rem 2.5rem }
h3 { margin-bottom: 0.5rem; color: var(--tone, var(--chalk)); font-size: 0.95rem }

svg { display: block; width: 100% }
line { stroke: var(--raised) }
text { fill: var(--faint); font-size: 11px }
polyline { fill: none; stroke: var(--tone); stroke-width: 2.5; stroke-linejoin: round; stroke-linecap: round }
circle { fill: var(--panel); stroke: var(--chalk); stroke-width: 1.5 }
