/* An engine that has to scroll starts at its right end, where the result is. */
.machine { overflow-x: auto; direction: rtl }
svg { direction: ltr; display: block; width: 100%; margin-inline: auto; user-select: none }

.plate { fill: url(#plate) }
.shaft { fill: url(#iron) }
.rod { stroke: #55605f; stroke-width: 2 }
.point { stroke: #dfe7e8; stroke-dasharray: 1 5; stroke-linecap: round; stroke-width: 1.5 }

.whole { --rim: url(#ivory) }
.decimal { --rim: url(#steel) }
.unprinted { --rim: url(#iron) }

.pinion { --gear: #2e2a22 }
.pinion.meshed { --gear: var(--add) }
.arm { fill: #ffd9cf; stroke: var(--carry); stroke-width: 2; stroke-linejoin: round }
.arrow { fill: #0d4a47 }

.alarm rect { fill: #6b3d00 }
.alarm.overflowed rect { fill: #a3150a }
.alarm text { fill: #fff; font-size: 13px; font-weight: 700 }

text { dominant-baseline: central; text-anchor: middle }
.name { fill: #2a1c06; font: 700 19px var(--font-heading) }
.total { fill: #1d1408; font-family: var(--font-mono); font-weight: 700 }
.place { fill: var(--muted-foreground); font-size: 13px; text-anchor: end }
