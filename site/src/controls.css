/* The steps stay in reach while any chart is in view. */
.controls {
  position: sticky;
  inset-block: 0.5rem;
  z-index: 5;
  display: flex;
  justify-self: center;
  gap: 1rem;
  padding: 0.5rem;
  border: 1px solid var(--border);
  border-radius: 14px;
  background: var(--card);
  box-shadow: 0 4px 18px #0002;
}

.cluster { display: flex; gap: 0.25rem }
button { white-space: nowrap }

/* A button whose label changes mustn't move its neighbors. */
.steady { min-width: 7.75rem }

@media (max-width: 60rem) {
  .controls { gap: 0.25rem; padding: 0.35rem }
  button, .steady { min-width: 0; padding-inline: 0.6rem }
  button:not(.primary) span { display: none }
}

/* A touch screen's buttons are larger, and would make the smallest phone scroll sideways. */
@media (max-width: 21rem) {
  .controls, .cluster { gap: 0.125rem }
  .controls { padding-inline: 0.2rem }
}
