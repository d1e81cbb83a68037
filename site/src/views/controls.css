.controls { display: grid; gap: 0.5rem }
.strides, .motor { display: grid; grid-auto-flow: column; grid-auto-columns: 1fr; gap: 0.5rem }
button { min-width: 0; padding-inline: 0 }

.speed { display: grid; grid-template-columns: auto minmax(0, 1fr); align-items: center; gap: 0.75rem }
