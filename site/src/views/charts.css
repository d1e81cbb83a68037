.charts { display: grid; grid-template-columns: repeat(auto-fit, minmax(min(24rem, 100%), 1fr)); gap: 2.5rem }
svg { width: 100% }

text { fill: var(--muted-foreground); font-size: 12px; paint-order: stroke; stroke: var(--background); stroke-width: 3 }
.perfect { fill: var(--add); font-size: 15px }

.rule { stroke: var(--edge) }
.curve { fill: none; stroke: #8d8776; stroke-width: 1.5 }
.limit { stroke: var(--print); stroke-dasharray: 5 4 }

.sound { --tone: var(--add) }
.drifted { --tone: #f5b93a }
.overflowed { --tone: var(--carry) }
.dot { fill: var(--tone) }
.bar { stroke: var(--tone); stroke-width: 3.4 }

@media (max-width: 40rem) {
  text, .perfect { font-size: 16px }
}
