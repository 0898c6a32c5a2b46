.callout {
  --tone: var(--observed);
  display: flex;
  flex-wrap: wrap;
  align-items: center;
  gap: 0.25rem 0.75rem;
  outline: none;
}

.question { flex: 1 1 14rem }
.question strong { display: block }
#rates, .explanation, #warning { flex-basis: 100% }
#warning { padding: 0.3rem 0.6rem }

.callout :global(button) { background: var(--card) }
.callout :global(button:is(.slice, .extend)) { background: var(--observed); color: var(--card) }
.callout :global(button:hover) { filter: brightness(0.94) }
.callout :global(.badge:not(.warning, .provisional)) { background: var(--card) }

#limits { color: var(--observed); font: 700 1.6rem / 1.2 var(--font-heading) }
#rates { color: var(--observed); font: 700 1.05rem / 1.2 var(--font-heading) }

/* Where there's room, the badge and the button stay beside the interval, over its rate. */
@media (min-width: 40rem) {
  #rates, .explanation, #warning { order: 1 }
}
