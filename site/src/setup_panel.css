.panel.setup { flex-flow: row wrap; align-items: end; gap: 0.75rem 1.75rem; padding-block: 0.75rem }

.with-slider, .choice, label { display: grid; gap: 0.25rem 0.6rem }
.with-slider { flex: 1 1 15rem; grid-template-columns: auto 1fr; align-items: center }
.with-slider label { grid-column: 1 / -1 }
.grid-fields { display: flex; gap: 1rem }
label, .choice > span { font-size: 0.85rem; font-weight: 600 }

input:not([type="range"]), select { width: 5.25rem; font-weight: 400 }
input[type="range"] { width: 100%; min-width: 0 }

@media (max-width: 40rem) {
  .panel.setup { column-gap: 0.75rem }
  .with-slider { flex-basis: 9rem }
  input:not([type="range"]) { width: 3.75rem }
}
