/* The plane is three fields wide. It's centered in its frame, which shows as much of it as fits. */
.plane {
  --square: min(100cqw / var(--squares-across), 100cqh / var(--squares-down));
  position: absolute;
  top: 50%;
  left: 50%;
  translate: -50% -50%;
  width: calc(33 * var(--square));
  max-width: none;
  outline: none;
  user-select: none;
  touch-action: manipulation;
  -webkit-tap-highlight-color: transparent;
}

.veil { fill: var(--dusk); opacity: 0.64 }
.players use { opacity: 0.45 }

.far-end, .far-side { stroke-width: 0.035; opacity: 0.4 }
.far-end { stroke: var(--ends) }
.far-side { stroke: var(--sides) }
