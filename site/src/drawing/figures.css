.child, .ball { stroke-linecap: round; stroke-linejoin: round }
.shadow { fill: #0003 }
.limbs { stroke-width: 3.4 }
.shoes { stroke: var(--ink); stroke-width: 3.4 }
.shirt, .head { stroke: var(--ink); stroke-width: 1 }
.red { fill: var(--red) }
.blue { fill: var(--blue) }
.initial { fill: #fff; font: 700 11px var(--font-sans); text-anchor: middle }
.face { fill: none; stroke: #1b1210; stroke-width: 1.4 }
.leather { fill: #fff; stroke: var(--ink); stroke-width: 1.3 }
.patches { fill: var(--ink); stroke: var(--ink); stroke-width: 0.9 }
