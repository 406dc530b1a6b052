.reach { stroke-width: 0.03 }
.reach.red { fill: #ff6f7f; fill-opacity: 0.62; stroke: #d9362c99 }
.reach.blue { fill: #4f86ff; fill-opacity: 0.55; stroke: #2260d499 }

.runner { fill: #fff3; stroke: #fff; stroke-width: 0.045; stroke-dasharray: 0.16 0.123 }
.runner.picked { fill: #fffa; stroke-dasharray: none }

.landing { fill: var(--ink); fill-opacity: 0.5 }
.landing.open { fill: #fff; fill-opacity: 0.55; stroke: #fff; stroke-width: 0.05 }

.trial { opacity: 0.7 }
