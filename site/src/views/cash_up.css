.cash-up {
  display: grid;
  grid-template-columns: repeat(auto-fit, minmax(min(100%, 20rem), 1fr));
  align-content: center;
  gap: 1rem;
  max-width: 56rem;
  min-height: 100dvh;
  margin-inline: auto;
  padding: 1.5rem 1rem;
}
header, footer, .whole { grid-column: 1 / -1 }

header { text-align: center }
h1 { outline: 0; color: var(--yellow); font-size: clamp(2.4rem, 8vw, 4rem); line-height: 1.1 }

.figures { display: grid; grid-template-columns: repeat(3, auto); justify-content: space-around; gap: 0.75rem; margin: 0; text-align: center }
dt { color: var(--faint); font-size: clamp(0.75rem, 2.6vw, 1rem) }
dd { margin: 0; font-size: clamp(1.25rem, 5vw, 2.4rem); font-weight: 800 }

.bag { margin-top: 0.35rem; font-size: 0.85rem }
.advice { padding: 0.7rem 0.9rem; border-radius: 10px; background: var(--night) }

footer { display: flex; flex-wrap: wrap; justify-content: center; gap: 0.75rem }
