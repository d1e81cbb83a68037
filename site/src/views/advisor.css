/* Room for two lines keeps the engine from jumping as a slider moves. */
.forecast { min-height: 2lh; line-height: 1.35; overflow-wrap: anywhere }

@media (max-width: 40rem) {
  .forecast { min-height: 3lh }
}
