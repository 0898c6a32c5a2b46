.lines { max-height: 28rem }
.lines :global(td) { height: auto; padding-block: 0.25rem }

.lines :global(tr:has(.admitted)) {
  --row-background: color-mix(in srgb, var(--accepted) 11%, var(--card));
}

.lines :global(tr:has(.newest)) {
  --row-background: color-mix(in srgb, var(--newest) 16%, var(--card));
}
