@import "stet/look";

@palette { color: #d9ac52; gray: warm }

:root {
  --font-heading: "Iowan Old Style", "Palatino Linotype", Palatino, Georgia, "Liberation Serif", serif;
  --font-figures: "Times New Roman", "Liberation Serif", serif;
  --font-mono: ui-monospace, Menlo, Consolas, "Liberation Mono", monospace;
  --radius: 6px;

  /* Each kind of work has one color, on the crank's dial and wherever else it shows. */
  --add: #5fd0c3;
  --carry: #ff6a4d;
  --print: #f3e9d0;
  --brass: #e2bd6d;
  --edge: #ffffff1c;
}

main {
  display: grid;
  grid-template-columns: minmax(0, 1fr);
  gap: 0.9rem;
  max-width: 92rem;
  margin-inline: auto;
  padding: 0.75rem 1.5rem 3rem;
  background: none;
}

main > header { margin: 0; display: flex; flex-wrap: wrap; align-items: baseline; gap: 0.1rem 1.25rem }
main > header p { color: var(--muted-foreground) }
h1 { margin: 0; color: var(--brass); font-size: 1.9rem; font-weight: 600; letter-spacing: 0 }

.bench {
  display: grid;
  grid-template-columns: 15rem minmax(0, 1fr) minmax(23rem, 29%);
  align-items: start;
  gap: 1.5rem;
}

.drive, .works { display: grid; grid-template-columns: minmax(0, 1fr); gap: 0.6rem }

.notes, .notes section { display: grid; grid-template-columns: minmax(0, 1fr); align-content: start }
.notes { gap: 2.75rem; margin-top: 1.5rem; padding-top: 2rem; border-top: 1px solid var(--edge) }
.notes section { gap: 0.75rem }
.notes h2 { margin: 0; color: var(--brass); font: 600 1.4rem var(--font-heading) }
.notes p { margin: 0; max-width: 48rem; color: var(--muted-foreground); font-size: 0.95rem }

/* The crank, the commentary and the paper stay in sight beside a tall engine. */
@media (min-width: 62.01rem) {
  .drive, .output { position: sticky; top: 1rem }
}

@media (max-width: 75rem) {
  .bench { grid-template-columns: 12rem minmax(0, 1fr) 20rem; gap: 1rem }
}

@media (max-width: 62rem) {
  .bench { grid-template-columns: 14rem minmax(0, 1fr); gap: 1rem 1.5rem }
  .output { grid-column: 1 / -1 }
}

/* With the paper below, the commentary has room to run across, under the crank and the engine. */
@media (44rem < width <= 62rem) {
  .bench { grid-template-rows: auto 1fr }
  .drive { display: contents }
  .works { grid-area: 1 / 2 / 3 }
}

@media (max-width: 44rem) {
  main { gap: 0.6rem; padding: 0.75rem 0.75rem 2rem }
  h1 { font-size: 1.45rem }
  .bench { grid-template-columns: minmax(0, 1fr); gap: 0.75rem }
  .works { order: -1 }
  .drive { grid-template-columns: 1fr 1fr; align-items: center }
}
