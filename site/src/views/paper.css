.output { display: grid; grid-template-columns: minmax(0, 1fr); gap: 0.6rem }

.paper {
  --border: #d9ccaa;
  padding: 0.7rem 0.5rem 0.5rem;
  border-top: 7px solid #b88c3c;
  border-radius: 5px 5px 2px 2px;
  background: #f6efdc;
  color: #241a0c;
  box-shadow: inset 0 8px 8px -6px #0007, 0 6px 20px #0008;
}

h2 { margin-bottom: 0.3rem; font: 600 1.2rem var(--font-heading); text-align: center; overflow-wrap: anywhere }

.sheet { height: 21rem; max-height: 21rem; margin: 0; padding: 0; border: none; background: none }

/* The part sets its own widths, which are too generous for a slip of paper and cut long numbers. */
.sheet :global(table) { table-layout: auto !important; width: 100% !important; min-width: 0 !important }
.sheet :global(col), .sheet :global(th) { width: auto !important }
.sheet :global(td), .sheet :global(th) { height: auto; max-width: none; padding: 0.28rem 0.45rem }

.sheet :global(th) { background: #f6efdc }
.sheet :global(tr) { --row-background: #f6efdc }
.sheet :global(tr:has(.drifted)) { --row-background: #fadfa0 }
.sheet :global(tr:has(.overflowed)) { --row-background: #f9c9bb }

.x, .printed, .exact { font-family: var(--font-mono) }

/* Long numbers wrap, so that the check beside them stays in sight. */
.long { display: block; white-space: normal; overflow-wrap: anywhere; min-width: 6ch }
.compact { font-size: 0.8rem }

.printed { font-weight: 700 }
.exact, .note { color: #5d5038 }
mark { padding: 0; background: none; color: #a3150a; text-decoration: underline 2px }

.note { font-size: 0.8rem }
.note.drifted, .note.overflowed { color: #8a1208; font-weight: 700 }

/* Two lines of the message are no taller than the button, so nothing moves when it comes. */
.copier { display: grid; grid-template-columns: auto minmax(0, 1fr); align-items: center; gap: 0.6rem }
.copier p { line-height: 1.1 }

.verdict { color: var(--muted-foreground); overflow-wrap: anywhere }
