.plot { flex: 1; min-height: 4.75rem }
.plot.ranked { container-type: inline-size; margin-top: 1.4rem }

.marks { color: var(--waiting); fill: currentColor; transition: color 0.15s }
.admitted { color: var(--accepted) }
.newest { color: var(--newest) }

.best { fill: none; stroke: currentColor }
.stem { stroke: currentColor; stroke-width: 2 }
.waterline { stroke: var(--newest); stroke-dasharray: 4 3 }
.clearing { fill: var(--card) }

.rank { stroke: var(--card); stroke-width: 3; paint-order: stroke }
.plot .admitted .rank { fill: var(--foreground); font-weight: 600 }
.plot.crowded .rank { font-size: 9.5px }
.packed .marks:not(.newest) .rank, .packed .clearing { display: none }

/* The chart is as narrow beside the belt on a tablet as it is alone on a large phone. */
@container (max-width: 29rem) {
  .crowded .marks:not(.newest) .rank, .crowded .clearing { display: none }
}

@container (max-width: 18rem) {
  .plot .rank { font-size: 9px }
}
