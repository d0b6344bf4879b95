.ride {
  display: grid;
  grid-template: auto minmax(0, 1fr) / minmax(0, 1fr) minmax(19rem, min(26rem, 50%));
  gap: 0.9rem;
  max-width: 76rem;
  height: min(100dvh, 56rem);
  margin-inline: auto;
  padding: 0.9rem;
}

header { grid-column: 1 / -1; display: flex; align-items: center; justify-content: space-between; gap: 1rem }
h1 { font-size: 1.25rem }

ol { display: flex; gap: 0.6rem; margin: 0; padding: 0; color: var(--faint); font-size: 0.9rem; list-style: none }
li { display: flex; align-items: center; gap: 0.45rem; margin: 0 }
li::before { content: ""; width: 0.8rem; height: 0.8rem; border: 2px solid; border-radius: 50% }
li:not(:last-child)::after { content: ""; width: 1.5rem; border-top: 2px dotted var(--faint) }
li.passed::before { background: currentColor }
li[aria-current="step"] { color: var(--yellow); font-weight: 700 }
li[aria-current="step"]::before { background: currentColor; box-shadow: 0 0 0 4px #ffc62940 }

.panel {
  display: flex;
  flex-direction: column;
  gap: 1rem;
  padding: 1.25rem;
  overflow-y: auto;
  border-radius: 20px;
  background: var(--panel);
}

.listening { display: grid; place-content: center; justify-items: center; gap: 0.9rem; flex: 1; text-align: center }
.listening > :global(svg) { width: 3rem; height: 3rem; color: var(--yellow) }

@media (max-width: 62rem) {
  li span { position: absolute; clip-path: inset(50%); width: 1px; overflow: hidden; white-space: nowrap }
  li:not(:last-child)::after { display: none }
}

/* A phone that's held sideways. */
@media (max-height: 32rem) {
  .ride { grid-template-columns: minmax(0, 1fr) minmax(17rem, 46%); gap: 0.35rem; padding: 0.35rem }
  .panel { padding: 0.6rem }
  h1 { font-size: 1rem }
}

/* Where a panel beside the taxi would leave too little room for a call, it goes underneath. */
@media (max-width: 35rem), (max-width: 44rem) and (height > 32rem) {
  .ride {
    grid-template: auto clamp(18rem, 100dvh - 22.5rem, 26rem) 1fr / minmax(0, 1fr);
    gap: 0.5rem;
    height: auto;
    min-height: 100dvh;
    padding: 0.5rem;
  }
  h1 { font-size: 1rem }
  .panel { padding: 0.75rem; overflow: visible }
}

@media (max-width: 44rem), (max-height: 42rem) { .standing { display: none } }
