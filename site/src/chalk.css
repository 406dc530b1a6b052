.reach.red { fill: #b8231a; opacity: 0.34 }
.reach.blue { fill: #1546b0; opacity: 0.34 }

.runner { fill: #fff3; stroke: #fff; stroke-width: 0.045; stroke-dasharray: 0.16 0.123 }
.runner.picked { fill: #fffa; stroke-dasharray: none }

.landing { fill: var(--ink); fill-opacity: 0.5 }
.landing.open { fill: #fff; fill-opacity: 0.55; stroke: #fff; stroke-width: 0.05 }

.trial { opacity: 0.7 }
