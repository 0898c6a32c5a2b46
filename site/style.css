@import "stet/look";

@palette { color: #0f766e }

/* The charts share their colors. */
:root {
  --accepted: light-dark(#1b9a8c, #2bb5a4);
  --newest: light-dark(#e08a00, #fbbf24);
  --observed: light-dark(#c2255c, #fb7aa8);
  --waiting: light-dark(#a9b8b6, #566866);
  --paper: light-dark(#f3f5f2, #0b1211);
  --font-heading: "Iowan Old Style", Charter, Georgia, "Liberation Serif", serif;
}

html, body { background: var(--paper) }

main, #bench { display: grid; grid-template-columns: minmax(0, 1fr); gap: 1rem }
main { max-width: 86rem; margin-inline: auto; padding: 1.25rem 1.5rem 3rem }
.pair > * { min-width: 0 }
h1 { margin: 0; font-size: 2rem; line-height: 1.1 }
h2 { font-family: var(--font-heading); font-size: 1.35rem }

.masthead { display: flex; flex-wrap: wrap; align-items: baseline; gap: 0.25rem 1.25rem }
.pair { display: grid; grid-template-columns: 1fr 1fr; gap: 1rem }

/* The row and the belt fill the first screen, down to the controls. */
.pair:first-of-type { min-height: min(100dvh - 15.5rem, 48rem) }

.panel {
  display: flex;
  flex-direction: column;
  gap: 0.6rem;
  padding: 1rem 1.25rem;
  border: 1px solid var(--border);
  border-radius: 12px;
  background: var(--card);
}

.panel > header { display: flex; flex-wrap: wrap; align-items: baseline; justify-content: space-between; gap: 0.25rem 1rem }

.panel :is(p, h2) { margin: 0 }
.panel figure { display: flex; flex: 1; flex-direction: column; margin: 0 }

.callout {
  min-height: 6.1rem;
  align-content: center;
  padding: 0.6rem 0.85rem;
  border-radius: 8px;
  background: color-mix(in srgb, var(--tone) 11%, transparent);
}

.legend {
  display: flex;
  gap: 0.8rem;
  margin: 0;
  padding: 0;
  list-style: none;
  font-size: 0.8rem;
  color: var(--muted-foreground);
}

.legend li { --tone: var(--waiting); display: flex; align-items: center; gap: 0.3rem; margin: 0 }
.legend li::before { content: ""; padding: 0.33rem; border-radius: 2px; background: var(--tone) }
.legend .accepted { --tone: var(--accepted) }
.legend .newest { --tone: var(--newest) }

/* A plot's svg is just the area inside its axes, and the labels hang out into the padding. */
.plot { position: relative; margin: 0.5rem 0.25rem 1.4rem 2.4rem }
.plot > svg { position: absolute; width: 100%; height: 100%; overflow: visible; user-select: none }
.plot text { font-size: 11.5px; fill: var(--muted-foreground); text-anchor: middle }
.plot .value-tick text { text-anchor: end }
.plot .value-tick line { stroke: var(--border) }
.axis-title { font-size: 0.8rem; color: var(--muted-foreground) }
.axis-title strong { color: var(--foreground) }
.axis-title.across { text-align: center }

@media (max-height: 48rem) {
  main { padding-top: 0.6rem }
  main, #bench, .pair { gap: 0.6rem }
  .panel { gap: 0.35rem; padding-block: 0.7rem }
}

@media (max-width: 60rem) {
  main { padding-inline: 0.6rem }
  h1 { font-size: 1.7rem }
  .pair { grid-template-columns: 1fr }
  .panel { padding-inline: 0.8rem }
}
