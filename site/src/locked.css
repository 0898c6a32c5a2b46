.locked {
  display: grid;
  flex: 1;
  place-content: center;
  justify-items: center;
  gap: 0.75rem;
  padding: 2rem 1rem;
  color: var(--muted-foreground);
  text-align: center;
}

.locked p { max-width: 24rem }
.locked > :global(svg) { width: 2.5rem; height: 2.5rem }
