svg { display: block; height: 100%; overflow: visible }

.person { transition: filter 0.2s }
.has-call .person:not(.paying) { filter: brightness(0.55) saturate(0.6) }

.passing { animation: pass-forward 1.3s 0.3s ease-in-out forwards }
.passing rect { fill: var(--note); stroke: #fff; stroke-width: 1.5 }

@keyframes pass-forward {
  85% { opacity: 1 }
  to { translate: 66px 234px; rotate: -80deg; opacity: 0 }
}
