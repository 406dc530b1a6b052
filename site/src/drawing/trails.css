.lane, .trail { fill: none; stroke-linecap: round }
.safe { stroke: #fff }
.shot { stroke: var(--gold) }

.lane { stroke-width: 0.07; stroke-dasharray: 0 0.2 }
.lane.lost { stroke: #fff; stroke-width: 0.05; stroke-opacity: 0.5 }

.trail { stroke-width: 0.075; stroke-linejoin: round }
.trail.lost { stroke: #ffb1a1 }
.straight { stroke-width: 0.06; opacity: 0.6 }

.end-mark { stroke-width: 0.055; stroke-dasharray: none }
.badge { stroke-width: 0.07; stroke-opacity: 1 }
.badge circle { fill: var(--ink); stroke: none }
