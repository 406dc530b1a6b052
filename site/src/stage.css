/* The plane is three fields wide. It's centered in its frame, which shows as much of it as fits. */
.plane {
  --square: min(100cqw / var(--squares-across), 100cqh / var(--squares-down));
  position: absolute;
  top: 50%;
  left: 50%;
  translate: -50% -50%;
  width: calc(33 * var(--square));
  max-width: none;
  user-select: none;
}
