.rim { fill: var(--rim) }
.gear { fill: var(--gear, url(#brass)) }
.teeth { stroke: rgb(30 18 4 / 0.6) }

.figure {
  fill: #1d1408;
  font-family: var(--font-figures);
  font-weight: 700;
  text-anchor: middle;
  dominant-baseline: central;
}

.flag { fill: #6d6a5f }
.flag.lit { fill: var(--carry) }
