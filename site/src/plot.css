line.observed { stroke: var(--observed); stroke-width: 1.5; stroke-dasharray: 4 4 }
:global(.plot) text.observed { fill: var(--observed); font-weight: 600 }
:global(.plot) text.leftward { text-anchor: end }
