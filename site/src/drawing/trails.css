.lane, .trail { fill: none; stroke-linecap: round }
.safe { stroke: #fff }
.shot { stroke: var(--gold) }

.lane { stroke-width: 0.07; stroke-dasharray: 0 0.2 }
.lane.lost { stroke: #fff; stroke-width: 0.05; opacity: 0.5 }

.trail { stroke-width: 0.1 }
.trail.lost { stroke: #ffb1a1 }
.straight { stroke-width: 0.07; opacity: 0.55 }

.end-mark { stroke-width: 0.055; stroke-dasharray: none }

/* The dashes flow the way that the ball goes, or a folded line would look like a bounce. */
.folded { stroke-dasharray: 0.32 0.18 }
@keyframes flow { to { stroke-dashoffset: -0.5px } }

@media (prefers-reduced-motion: no-preference) {
  .folded { animation: flow 0.6s linear infinite }
}
