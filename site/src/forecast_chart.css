.plot.ends { flex: 1; min-height: 11rem; margin-block: 1.3rem 1.7rem }
.plot.chances { height: 4.5rem; margin-top: 0.8rem }
.chance { fill: var(--waiting) }

/* These are the colors that limit plots customarily have. */
.inner, .legend .inner { --tone: light-dark(#45c155, #238a3c) }
.outer, .legend .outer { --tone: light-dark(#f7dc3a, #c4a812) }
rect.band { fill: var(--tone) }
line.band { stroke: var(--tone); stroke-width: 7 }
line.band.outer { stroke-width: 14 }

line.median { stroke: var(--foreground); stroke-width: 1.5 }

.mark { overflow: visible; stroke-width: 1.25; stroke-linejoin: round }
.mark circle { fill: var(--foreground); stroke: var(--card) }
.mark path { fill: var(--card); stroke: var(--foreground) }

.legend { flex-wrap: wrap; row-gap: 0; margin-top: 0.25rem }
.legend :is(.complete, .median) { --tone: var(--foreground) }
.legend .complete::before { padding: 0.25rem; border-radius: 50% }
.legend .median::before { padding: 1px 0.45rem }
.legend .incomplete::before { content: "△"; padding: 0; background: none; color: var(--foreground) }

@media (max-width: 40rem) {
  .crowded .mark > * { scale: 0.65 }
}
