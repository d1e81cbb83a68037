.dial { border-radius: 50%; cursor: grab; touch-action: none; user-select: none }
.dial.held { cursor: grabbing }
svg { display: block; width: 100% }
text { text-anchor: middle; dominant-baseline: central }

.add { --work: var(--add) }
.carry { --work: var(--carry) }
.print { --work: var(--print) }
.sector circle { fill: none; stroke: var(--work); stroke-width: 21; opacity: 0.2 }
.sector text { fill: var(--work); font-weight: 600 }
.sector.current circle { opacity: 1 }
.sector.current text { fill: #16110a }

.cogs { fill: none; stroke: #8a6a2c; stroke-width: 7 }
.tire { fill: none; stroke: #b98f41; stroke-width: 9 }
.spoke { fill: #6f5525 }
.lever { fill: url(#steel) }
.needle { fill: #fff }
.knob { fill: #8c3f1d; stroke: #f0c9a0; stroke-width: 2 }
.dial:hover .knob, .dial.held .knob { fill: #b0522a }
.cap { fill: var(--brass) }

.hub { fill: #1a150d; stroke: var(--brass); stroke-width: 3 }
.count { fill: var(--print); font: 700 21px var(--font-figures) }
.unit { fill: var(--muted-foreground); font-size: 10px }

.hint { fill: none; stroke: #fff; stroke-width: 3; stroke-linecap: round }

@media (prefers-reduced-motion: no-preference) {
  .hint { animation: beckon 1.1s ease-in-out infinite alternate }
}

@keyframes beckon { to { rotate: 9deg } }
