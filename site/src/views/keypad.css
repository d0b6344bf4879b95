form { display: grid; grid-template: auto 1fr / 1fr auto; gap: 0.5rem; flex: 1; max-width: none; max-height: 24rem }

.display {
  display: flex;
  align-items: center;
  gap: 0.2rem;
  padding-inline: 0.9rem;
  border: 2px solid var(--raised);
  border-radius: var(--radius);
  background: var(--night);
  font-size: 1.8rem;
  font-weight: 800;
}
.display:focus-within { border-color: var(--yellow) }
.display span { color: var(--faint) }
input { width: 100%; height: 3rem; padding: 0; border: 0; outline: 0; background: none; box-shadow: none; font: inherit }

.send { grid-area: 1 / 2; align-self: stretch; height: auto; margin: 0; padding-inline: 1.4rem; font-size: 1.1rem }

.keys { grid-column: 1 / -1; display: grid; grid-template-columns: repeat(3, 1fr); gap: 0.4rem }
.keys button { height: auto; min-height: 2.5rem; font-size: 1.4rem; font-weight: 600 }
.keys :global(svg) { width: 1.4rem; height: 1.4rem }

@media (max-width: 44rem) and (max-height: 52rem), (max-height: 36rem) {
  .keys { grid-template-columns: repeat(6, 1fr) }
  .keys button { min-height: 2.9rem; padding: 0 }
}
