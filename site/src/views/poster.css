.poster {
  --road: 3rem;
  background:
    linear-gradient(var(--night), #2a2d38 12%, #2a2d38 60%, var(--night)) bottom / 100% var(--road) no-repeat,
    url(./skyline.svg) center bottom var(--road) / max(100%, 56rem) auto no-repeat,
    linear-gradient(#191d3d, #5a3070 32%, #c8566b 64%, #ffa45c 90%);
}

.inside {
  display: grid;
  grid-template-columns: 1fr 1fr;
  gap: 1rem;
  max-width: 70rem;
  min-height: max(33rem, 29vw);
  margin-inline: auto;
  padding: 2.5rem 1rem 1rem;
}

.words { display: grid; align-content: start; justify-items: start; gap: 1rem; text-shadow: 0 1px 12px #191d3d90 }

svg { align-self: end; width: 100% }
text { fill: var(--ink); font-size: 22px; font-weight: 800; text-anchor: middle }

.coachwork { animation: idle 0.5s ease-in-out infinite alternate }
@keyframes idle { to { translate: 0 1.5px } }

@media (max-width: 44rem) {
  .poster { background-position: bottom, 62% calc(100% - var(--road)), center }
  .inside { grid-template-columns: 1fr; padding-top: 1.5rem }
}
