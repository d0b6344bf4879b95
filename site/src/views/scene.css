/* Everything here is measured from the scene's own size, so that the lanes stay level with the rows
   of the drawing. The taxi is 240 by 600, and its five rows run from 93 to 563. */
.scene {
  --taxi-height: min(96cqh, 100cqw);
  --taxi-width: calc(var(--taxi-height) * 0.4);
  --taxi-top: calc((100cqh - var(--taxi-height)) / 2);
  --street: clamp(0px, 30cqw - 110px, 130px);
  --taxi-left: calc(var(--street) + 2cqw);
  container-type: size;
  position: relative;
  overflow: clip;
  border-radius: 20px;
  background: #2a2d38;
}

.scene::before, .scene::after {
  content: "";
  position: absolute;
  top: -650px;
  bottom: 0;
  animation: drive 2.6s linear infinite paused;
}
.scene::before { left: calc(var(--street) - 130px); width: 130px; background: url(./street.svg) 0 0 / 130px 650px }
.scene::after {
  left: calc(var(--taxi-left) + var(--taxi-width) + 27cqw);
  width: 6px;
  background: linear-gradient(#ffffff1c 50%, transparent 0) 0 0 / 100% 130px;
}
.scene.moving::before, .scene.moving::after { animation-play-state: running }

@keyframes drive { to { translate: 0 650px } }

.taxi { position: absolute; top: var(--taxi-top); left: var(--taxi-left); height: var(--taxi-height) }

.fare {
  position: absolute;
  z-index: 1;
  top: 2.5cqh;
  right: 2.5cqh;
  padding: 0.15em 0.8em;
  border-radius: 8px;
  background: var(--yellow);
  color: var(--ink);
  font-size: clamp(0.8rem, 2.8cqmin, 1.15rem);
  font-weight: 600;
}
.fare strong { font-size: 1.6em; font-weight: 800 }

.lanes {
  position: absolute;
  z-index: 1;
  top: calc(var(--taxi-top) + var(--taxi-height) * 93 / 600);
  left: var(--taxi-left);
  right: 2.5cqw;
  height: calc(var(--taxi-height) * 470 / 600);
  display: grid;
  grid-template: repeat(5, minmax(0, 1fr)) / minmax(0, 1fr);
}
.lane { position: relative; display: flex; align-items: center; padding-left: calc(var(--taxi-width) + 6px) }

.bubble {
  position: relative;
  padding: 0.45em 0.8em;
  border-radius: 0.8em;
  background: var(--paper, var(--chalk));
  color: var(--ink);
  font-size: clamp(0.8rem, 3cqmin, 1.2rem);
  font-weight: 600;
  line-height: 1.2;
  box-shadow: 0 6px 18px #0006;
  transform-origin: left;
  animation: pop 0.18s ease-out;
}
.bubble::before {
  content: "";
  position: absolute;
  top: calc(50% - 8px);
  left: -11px;
  border: 8px solid transparent;
  border-left: 0;
  border-right: 12px solid var(--paper, var(--chalk));
}

/* The fare is just above the front seat's lane, so a bubble that's too tall for it grows downward.
   A call stays on top of any heckle that it then reaches, and the tail still points at the seat. */
.lane:first-child .bubble { margin-block: auto }
.lane:first-child .call { z-index: 1 }
.lane:first-child .bubble::before { top: calc(min(50%, var(--taxi-height) * 47 / 600) - 8px) }

@keyframes pop { from { scale: 0.7; opacity: 0 } }

/* A call is still growing when it's scrolled into view, so it needs room to spare. */
.call { scroll-margin: 1.5rem }
.reaction { --paper: var(--tone) }
.demand { --paper: var(--yellow); font-weight: 800 }
.heckle { --paper: #f7a8cb; rotate: -2deg }

.caller { color: #5a5d6b; font-size: 0.75em; letter-spacing: 0.08em; text-transform: uppercase }
.words { font-size: 1.5em; font-weight: 800; letter-spacing: -0.02em; line-height: 1.1 }
.notes { display: flex; gap: 0.3em; margin: 0.3em 0 0.15em }
.note {
  padding: 0.25em 0.5em 0.25em 1.9em;
  border-radius: 3px;
  background: radial-gradient(circle at 1em 50%, #fff6 0.5em, transparent 0.55em), var(--note);
  color: #fff;
  font-size: 0.85em;
  font-weight: 800;
}

.pick, .sent {
  width: auto;
  padding: 0.5em 0.7em;
  border: 2px solid transparent;
  border-radius: 0.7em;
  font-size: clamp(0.8rem, 3cqmin, 1.2rem);
  font-weight: 700;
  white-space: nowrap;
}
.pick { display: block; min-width: 7.6em; border-color: #ffffff30; background: var(--panel); text-align: center }
.pick::first-letter { text-transform: uppercase }
@media (hover: hover) { .pick:hover { border-color: var(--faint) } }
.pick[aria-pressed="true"] { border-color: var(--yellow); background: var(--yellow); color: var(--ink) }

/* A tap anywhere along the lane picks its row, including on the passengers. */
.pick::after { content: ""; position: absolute; inset: 0 }

.sent {
  position: relative;
  display: flex;
  align-items: center;
  gap: 0.3em;
  margin-left: 0.4em;
  background: var(--chalk);
  color: var(--ink);
  animation: pop 0.18s ease-out;
}
