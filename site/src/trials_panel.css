.plot { flex: 1; min-height: 12rem; margin-block: 1rem 0.4rem }
.experiment { color: color-mix(in srgb, var(--accepted) 55%, var(--card)) }
.experiment.missed { color: var(--destructive) }
.experiment line { stroke: currentColor; stroke-width: 0.6%; stroke-linecap: round }
.plot .experiment text { fill: currentColor; font-size: 9px }
.truth { stroke: var(--foreground); stroke-width: 1.5 }

.legend { flex-wrap: wrap; justify-content: center; row-gap: 0 }
.legend .missed { --tone: var(--destructive) }
.legend .open-ended::before { display: none }

.callout { --tone: var(--accepted); display: flex; flex-wrap: wrap; align-items: center; gap: 0.5rem 1rem }
.callout p { flex: 1 1 14rem }
.callout strong { display: block }
.callout button { background: var(--card) }
