h2 { margin-block: 1rem 0.6rem }

/* One, two or three to a line, so that none of the six is left over. */
.lessons { display: grid; grid-template-columns: repeat(auto-fit, minmax(min(21rem, 100%), 1fr)); gap: 1rem }
.lessons button { align-items: start; justify-content: start; gap: 0.25rem; text-align: start }
.lessons button:hover { border-color: var(--accepted) }
.lessons small { color: var(--primary-text) }

.notes { display: grid; grid-template-columns: repeat(auto-fit, minmax(17rem, 1fr)); gap: 0 3rem }
.formula { font: italic 1.15rem var(--font-heading); text-align: center }
