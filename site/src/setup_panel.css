.panel.setup { flex-flow: row wrap; align-items: end; gap: 0.75rem 1.75rem; padding-block: 0.75rem }

.with-slider, .with-unit, .choice, label { display: grid; gap: 0.25rem 0.6rem }
.with-slider, .with-unit { grid-template-columns: auto 1fr; align-items: center }
:is(.with-slider, .with-unit) label { grid-column: 1 / -1 }
.with-slider { flex: 1 1 12rem }
.with-unit small { width: 7em; margin: 0; font-size: 0.75rem; line-height: 1.2 }
.grid-fields { display: flex; gap: 1rem }
label, .choice > span { font-size: 0.85rem; font-weight: 600 }

input[inputmode], select { width: 5.25rem; font-weight: 400 }
input[type="range"] { width: 100%; min-width: 0 }

@media (max-width: 40rem) {
  .panel.setup { column-gap: 0.75rem }
  .with-slider { flex-basis: 8rem }
  .with-slider:has(#background) { flex-basis: 9.5rem }
  input[inputmode="numeric"] { width: 3.75rem }
}
