.meter-title { display: flex; justify-content: space-between }
.meter { position: relative; display: flex; height: 1.5rem; margin: 0.35rem 0; background: var(--muted) }

.meter span {
  container-type: inline-size;
  flex: none;
  background: var(--accepted);
  box-shadow: inset -1px 0 var(--card);
  color: #021412;
  font-size: 0.75rem;
  line-height: 1.5rem;
  text-align: center;
  transform-origin: left;
}

.meter span:last-of-type { background: var(--newest) }

/* The target is marked from above and below, and stops short of the counts' labels. */
.meter i { position: absolute; translate: -50%; border-inline: 4px solid transparent }
.meter .over { top: -5px; border-top: 7px solid var(--foreground) }
.meter .under { bottom: -5px; border-bottom: 7px solid var(--foreground) }

/* A sliver has no room for its count. */
@container (max-width: 14px) {
  .meter b { opacity: 0 }
}

.callout { --tone: var(--newest) }
.callout strong { display: block }
.finished { --tone: var(--accepted) }

@media (prefers-reduced-motion: no-preference) {
  .meter span { animation: enter 0.2s ease-out }
}

@keyframes enter {
  from { scale: 0 1 }
}
