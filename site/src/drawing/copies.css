svg { display: block; width: 100% }

.veil { fill: var(--dusk); opacity: 0.64 }
.players use { opacity: 0.45 }

.far-end, .far-side { stroke-width: 0.035; opacity: 0.4 }
.far-end { stroke: var(--ends) }
.far-side { stroke: var(--sides) }
