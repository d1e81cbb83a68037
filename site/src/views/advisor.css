.advisor { display: grid; grid-template-columns: auto minmax(0, 1fr); align-items: start; gap: 0.4rem 1.1rem }
label { font-size: 0.82rem }

/* Room for two lines keeps the engine from jumping as a slider moves. */
.forecast { min-height: 2lh; line-height: 1.35; overflow-wrap: anywhere }

@media (max-width: 40rem) {
  .advisor { grid-template-columns: minmax(0, 1fr) }
  .forecast { min-height: 3lh }
}
