.grass { fill: #57a84f }
.mown { fill: #60b257 }
.daisy { fill: #ffd84d; stroke: #fff; stroke-width: 0.04; stroke-dasharray: 0.026 0.018; opacity: 0.8 }
.box { fill: #c9b377; fill-opacity: 0.72 }

.goal-line {
  stroke: #fff;
  stroke-width: 0.09;
  stroke-linecap: round;
  stroke-dasharray: 0.2;
}

.coat { stroke: var(--ink); stroke-width: 1.3; stroke-linejoin: round; stroke-linecap: round }

/* A small picture of the field sets --seam-scale, so that its seams can still be seen. */
.seam { stroke-width: calc(0.07px * var(--seam-scale, 1)); stroke-linecap: round; stroke-linejoin: round }
.arrow { scale: var(--seam-scale, 1); stroke-width: 0.04 }
.ends { fill: var(--ends); stroke: var(--ends) }
.sides { fill: var(--sides); stroke: var(--sides) }
