.setup {
  display: grid;
  grid-template-columns: minmax(0, 1fr);
  gap: 0.6rem;
  padding: 0.75rem 1rem;
  border: 1px solid var(--edge);
  border-radius: 10px;
  background: #ffffff08;
}

.examples { display: flex; flex-wrap: wrap; gap: 0.4rem }
.examples button { border-radius: 1rem; padding-inline: 0.8rem }
.examples button[aria-pressed="true"] { background: var(--brass); color: #1d1408 }

.fields { display: grid; grid-template-columns: 2.6fr 1fr 1fr repeat(3, 1.7fr); gap: 0.6rem 1.1rem }
label { gap: 0.2rem; min-width: 0; font-size: 0.82rem }
input { min-width: 0; width: 100% }
.formula input { font: 1rem var(--font-mono) }
.slider span { display: flex; justify-content: space-between; gap: 0.5rem }
.slider b { color: var(--brass) }

/* The forecast goes under the sliders, and the remark under the fields that it's about. */
.remarks { display: grid; grid-template-columns: minmax(0, 4.6fr) minmax(0, 5.1fr); gap: 0.4rem 1.1rem }
#remark { order: -1; color: var(--muted-foreground); line-height: 1.35; overflow-wrap: anywhere }
strong { color: #ff9a85 }

@media (max-width: 75rem) {
  .remarks { grid-template-columns: minmax(0, 1fr) minmax(0, 2fr) }
}

@media (max-width: 62rem) {
  .fields { grid-template-columns: 2fr 1.4fr 1.4fr }
  .remarks { grid-template-columns: minmax(0, 1fr) }
  #remark { order: 0 }
}

@media (max-width: 40rem) {
  .setup { padding: 0.6rem }
  .examples { flex-wrap: nowrap; overflow-x: auto }
  .examples button { flex: none }
  .fields { grid-template-columns: repeat(12, 1fr); gap: 0.5rem 0 }
  label { padding-inline: 0.25rem }
  .formula { grid-column: span 3 }
  .formula:first-child { grid-column: span 6 }
  .slider { grid-column: span 4; align-content: space-between }
  .slider span { min-height: 2lh }
}
