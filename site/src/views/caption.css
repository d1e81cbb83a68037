.caption { padding: 0.15rem 0 0.15rem 0.9rem; border-left: 4px solid var(--work, var(--brass)) }
.add { --work: var(--add) }
.carry { --work: var(--carry) }
.print { --work: var(--print) }

/* Room for the longest comment keeps the page from jumping as the crank turns. */
.comment { min-height: 2lh; font-size: 1rem }
.comment b { color: var(--work, var(--brass)) }

.tally { margin-top: 0.3rem; color: var(--muted-foreground); font-variant-numeric: tabular-nums }
.tally b { color: var(--foreground) }

@media (max-width: 40rem) {
  .comment { min-height: 3lh; font-size: 0.9rem }
}
