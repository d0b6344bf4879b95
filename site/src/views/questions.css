.question { display: flex; flex: 1; flex-direction: column; gap: 0.6rem }

/* The hint always has room for two lines, so that the keys never move under a thumb. */
#hint { min-height: 2lh; color: var(--faint); line-height: 1.3 }
#hint.problem { color: var(--yellow) }

footer { display: flex; justify-content: space-between; gap: 0.5rem }
footer button { min-height: 2.75rem }
.onward { border: 2px solid var(--yellow); font-weight: 700 }

.shortcuts { display: flex; justify-content: center; gap: 1.2rem; color: var(--faint); font-size: 0.85rem }
kbd { margin-right: 0.15rem; background: var(--night) }

@media (hover: none), (max-width: 44rem), (max-height: 46rem) { .shortcuts { display: none } }

@media (max-width: 44rem), (max-height: 32rem) {
  .question { gap: 0.35rem }
  h2 { font-size: 1.15rem }
  #hint { font-size: 0.85rem }
}
