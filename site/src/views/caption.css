.caption { padding: 0.15rem 0 0.15rem 0.9rem; border-left: 4px solid var(--work, var(--brass)) }
.add { --work: var(--add) }
.carry { --work: var(--carry) }
.print { --work: var(--print) }

/* Room for the longest comment keeps the page from jumping as the crank turns. */
.comment { min-height: 4lh; font-size: 0.9rem; line-height: 1.3 }
.comment b { color: var(--work, var(--brass)) }

.tally { margin-top: 0.3rem; font-size: 0.8rem; line-height: 1.3; color: var(--muted-foreground); font-variant-numeric: tabular-nums }
.tally b { color: var(--foreground) }

@media (max-width: 75rem) {
  .comment { min-height: 5lh }
}

@media (max-width: 62rem) {
  .caption { grid-column: 1 / -1 }
  .comment { min-height: 2lh }
}

/* On a phone, it goes between the engine and the crank. */
@media (max-width: 44rem) {
  .caption { order: -1 }
  .comment { min-height: 3lh }
}
