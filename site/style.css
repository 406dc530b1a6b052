@import "stet/look";

@palette { color: #1f6b45; gray: warm }

:root {
  --dusk: #0e2a2c;
  --paper: #fbf5e6;
  --rule: #e4dac0;
  --ink: #1d2a2a;
  --red: #d9362c;
  --blue: #2260d4;
  --gold: #ffdb4a;
  --ends: #ff9d3b;
  --sides: #f08fd8;
  --radius: 0.7rem;
  --font-size: 15px;
  --font-heading: ui-rounded, "Arial Rounded MT Bold", "Trebuchet MS", var(--font-sans);
}

body { background: var(--dusk) }

main {
  display: grid;
  grid-template-columns: minmax(0, 1fr) 22rem;
  height: 100dvh;
  color: var(--ink);
}

.frame {
  --squares-across: 18;
  --squares-down: 12.5;
  position: relative;
  container-type: size;
  overflow: clip;
  background: var(--dusk);
}

.panel {
  display: flex;
  flex-direction: column;
  gap: 1rem;
  padding: 1.25rem;
  overflow-y: auto;
  background: var(--paper);
}

@media (max-width: 52rem) {
  main { grid-template: auto 1fr / minmax(0, 1fr); height: auto; min-height: 100dvh }
  .frame { --squares-across: 13; --squares-down: 9; position: sticky; top: 0; z-index: 1; height: min(88vw, 50dvh) }
}
