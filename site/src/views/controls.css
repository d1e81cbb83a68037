.controls { display: grid; gap: 0.5rem }
.strides, .motor { display: grid; grid-auto-flow: column; grid-auto-columns: 1fr; gap: 0.5rem }
button { min-width: 0; padding-inline: 0 }

.speed { gap: 0 }
.speed span { display: flex; justify-content: space-between }
.speed small { color: var(--muted-foreground) }
