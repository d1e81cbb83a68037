/* The bars go on in another row where they'd be too narrow for their counts, or for a finger. */
ul {
  display: grid;
  grid-template-columns: repeat(auto-fill, minmax(max(1.8rem, 3.2%), 1fr));
  gap: 0.75rem 0;
  min-height: 10.5rem;
  margin: 0;
  padding: 0;
  list-style: none;
}

.gain {
  display: grid;
  align-content: end;
  margin: 0;
  border-radius: 4px;
  font-size: 0.8rem;
  font-variant-numeric: tabular-nums;
  text-align: center;
}

/* Even one row gets a stub, and none gets no bar and another color. */
.amount { min-height: 4px; margin-inline: 18%; background: #f5b93a }
.clear .amount { min-height: 0 }
.clear .drifts { color: var(--add) }

.decimals { padding-block: 0.15rem; border-top: 1px solid var(--muted-foreground); color: var(--muted-foreground) }

.gain[aria-current="true"] { background: #e2bd6d2b; box-shadow: inset 0 0 0 1px var(--brass); font-weight: 700 }
.gain[aria-current="true"] .decimals { border-radius: 0 0 4px 4px; background: var(--brass); color: #1d1408 }
