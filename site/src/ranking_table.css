.lines { --background: var(--card); max-height: 28rem }
.lines :global(td) { height: auto; padding-block: 0.25rem }

.lines :global(tr:has(.admitted)) {
  --row-background: color-mix(in srgb, var(--accepted) 11%, var(--card));
}

.lines :global(tr:has(.newest)) {
  --row-background: color-mix(in srgb, var(--newest) 16%, var(--card));
}

@media (max-width: 40rem) {
  .lines :global(:is(td, th)) { padding-inline: 0.2rem; font-size: 0.75rem }
  .lines :global(th) { white-space: normal }
}
