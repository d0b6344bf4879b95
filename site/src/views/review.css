.review { display: flex; flex: 1 0 auto; flex-direction: column; gap: 0.75rem }
h2 { font-size: 1.25rem }

/* When this is scrolled into view, it leaves room for the headline above and the button below. */
#must-wait {
  padding: 0.45rem 0.7rem;
  border: 2px solid var(--yellow);
  border-radius: 10px;
  line-height: 1.35;
  scroll-margin-block: 3rem 5rem;
}
#must-wait strong { color: var(--yellow) }

/* Any taller, and it would push the front seat's shout off the top of a short phone. */
@media (max-height: 32rem) { #must-wait { font-size: 0.85rem } }

ul { display: grid; gap: 0.4rem; margin: 0; padding: 0; list-style: none }

.result {
  display: grid;
  grid-template-columns: 1fr auto;
  align-items: start;
  margin: 0;
  padding: 0.45rem 0.7rem;
  border-radius: 10px;
  background: color-mix(in srgb, var(--tone) 10%, var(--night));
  font-size: 0.9rem;
  line-height: 1.35;
}
h3 { font-size: inherit }
.who { display: inline-block; font-weight: 700 }
.who::first-letter { text-transform: uppercase }
small { margin-left: 0.2rem; color: var(--faint); font-size: inherit; font-weight: 400 }

.verdict {
  grid-area: 2 / 2;
  padding: 0.05rem 0.55rem;
  border-radius: 1rem;
  background: var(--tone);
  color: var(--ink);
  font-size: 0.8rem;
  font-weight: 700;
}
h3, .explanation { grid-column: 1 / -1 }
.working { grid-area: 2 / 1; font-size: 1rem; font-weight: 600 }
.explanation { color: var(--tone) }

/* A long review scrolls behind this button. */
.drive-on { position: sticky; bottom: 0.5rem; flex: none; width: 100%; box-shadow: 0 0 10px 10px var(--panel) }
