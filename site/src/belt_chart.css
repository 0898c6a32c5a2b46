.plot { container-type: inline-size; flex: 1; min-height: 15rem; margin-top: 1.3rem }
#belt { cursor: ns-resize }

.stacked { fill: var(--accepted); opacity: 0.7 }
.rule { stroke: var(--card); stroke-width: 0.8 }
.open-band { fill: var(--card); stroke: var(--foreground); stroke-opacity: 0.55 }
.open-row { color: var(--accepted); fill: currentColor }
.open-row.thin { stroke: currentColor; stroke-width: 3 }
.newest { color: var(--newest) }

.slice { fill: var(--observed) }
.shadow { opacity: 0.13 }
.span { stroke: var(--observed); stroke-width: 4; stroke-linecap: round }

.plot .limit {
  fill: var(--observed);
  stroke: var(--card);
  stroke-width: 4;
  stroke-linejoin: round;
  paint-order: stroke;
  font-size: 13px;
  font-weight: 700;
  text-anchor: start;
}

/* A wide belt has room to center the observation's label on its line, even toward the right. */
@container (width > 29rem) {
  #belt :global(.leftward) { text-anchor: middle }
}

/* In a laptop's short window, the chart gives up some height to keep a warning above the steps. */
@media (min-width: 60.01rem) {
  :global(.panel:has(#warning)) .plot { min-height: clamp(11.5rem, 100dvh - 31rem, 15rem) }
}

@media (prefers-reduced-motion: no-preference) {
  .slice { animation: appear 0.5s ease-out }
}

@keyframes appear {
  from { opacity: 0 }
}
