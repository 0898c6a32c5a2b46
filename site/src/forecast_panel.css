#forecast, .standing { outline: none }

/* The steps float over the top of the window. */
#forecast { scroll-margin-top: 4.25rem }

.halves { display: grid; grid-template-columns: minmax(0, 2fr) minmax(0, 3fr); gap: 1rem 2.5rem }
.summary { display: flex; flex-direction: column; gap: 0.6rem }

dl { display: block; margin: 0 }

dl > div {
  display: flex;
  flex-wrap: wrap;
  align-items: baseline;
  justify-content: space-between;
  column-gap: 0.75rem;
  padding-block: 0.35rem;
  border-top: 1px solid var(--border);
}

dt { color: var(--foreground); font-size: 1rem; font-weight: 600 }
dd { margin: 0 }
.figure { font: 700 1.2rem / 1.3 var(--font-heading) }
.rate { flex-basis: 100%; font: 700 0.95rem / 1.3 var(--font-heading); text-align: end }
.note { flex-basis: 100%; font-size: 0.8rem }

.standing { display: flex; flex-wrap: wrap; align-items: center; gap: 0.25rem 0.75rem }
.standing p { flex-basis: 100% }

.callout { --tone: var(--observed); min-height: 0 }

@media (max-width: 60rem) {
  .halves { grid-template-columns: minmax(0, 1fr) }
}
