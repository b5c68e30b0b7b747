/* Plywood is the same color by day and by night, so only the rulers follow the theme. */
svg { display: block; width: 100%; height: auto; user-select: none }
.thumbnail { aspect-ratio: 2 }
rect, line, path, circle { vector-effect: non-scaling-stroke }
text { text-anchor: middle; dominant-baseline: central; font-variant-numeric: tabular-nums }

.ruler line { stroke: var(--muted-foreground) }
.ruler text { fill: var(--muted-foreground) }
.ruler .beside { text-anchor: end }

.sheet { fill: #dcbb8a; stroke: #a5804a }
.grain { fill: none; stroke: #b98f55; opacity: 0.35 }

.part rect { fill: #fdf3dc; stroke: #6b4f28 }
.part text { fill: #43300f }
.part .name { font-weight: 650 }
.part.at-fault rect { fill: #fbc9c2; fill-opacity: 0.8; stroke: #b42318; stroke-width: 2; stroke-dasharray: 6 3 }
.part.at-fault text { fill: #7a150c }
.grain-mark path { fill: none; stroke: #6b4f28; stroke-width: 1.25; stroke-linecap: round; stroke-linejoin: round }
.at-fault .grain-mark path { stroke: #7a150c }
.part.selected rect { stroke-width: 4 }

.cut { stroke: #17604e; stroke-width: 2 }
.cut.current { stroke-width: 5 }
.cut-number circle { fill: #17604e; stroke: white; stroke-width: 1.5 }
.cut-number.done circle { fill: #6f7a75 }
.cut-number text { fill: white; font-weight: 700 }
.shade { fill: var(--background); fill-rule: evenodd; opacity: 0.7 }

.on-phone { display: none; font-weight: 650 }

@media screen and (max-width: 36rem) {
  .part text { display: none }
  .part .on-phone { display: block }
  .cut-number { transform: translate(var(--phone-x), var(--phone-y)) scale(1.8); transform-box: fill-box; transform-origin: center }
}

@media screen { .to-come { visibility: hidden } }
@media print { .shade { display: none } }
