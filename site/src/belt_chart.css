.plot { flex: 1; min-height: 18rem }

.stacked { fill: var(--accepted); opacity: 0.7 }
.rule { stroke: var(--card); stroke-width: 0.8 }
.open-band { fill: var(--card); stroke: var(--foreground); stroke-opacity: 0.55 }
.open-row { fill: var(--accepted) }
.newest { fill: var(--newest) }
