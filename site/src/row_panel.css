.meter-title { display: flex; justify-content: space-between; margin-bottom: 0.3rem }
.meter { position: relative; display: flex; height: 1.5rem; background: var(--muted) }

.meter span {
  container-type: inline-size;
  flex: none;
  background: var(--accepted);
  box-shadow: inset -1px 0 var(--card);
  color: #021412;
  font-size: 0.75rem;
  line-height: 1.5rem;
  text-align: center;
  transform-origin: left;
}

.meter span:last-of-type { background: var(--newest) }
.meter i { position: absolute; inset-block: -4px; border-left: 2px solid var(--foreground) }

/* A sliver has no room for its count. */
@container (max-width: 14px) {
  .meter b { opacity: 0 }
}

.callout { --tone: var(--newest); min-height: 5.4rem }
.callout strong { display: block }
.finished { --tone: var(--accepted) }

@media (prefers-reduced-motion: no-preference) {
  .meter span { animation: enter 0.2s ease-out }
}

@keyframes enter {
  from { scale: 0 1 }
}
