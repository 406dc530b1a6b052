@import "stet/look";

@palette { color: #1f6b45; gray: warm }

:root {
  --dusk: #0e2a2c;
  --paper: #fbf5e6;
  --rule: #e4dac0;
  --ink: #1d2a2a;
  --red: #d9362c;
  --blue: #2260d4;
  --gold: #ffdb4a;
  --ends: #ff9d3b;
  --sides: #f08fd8;
  --secondary: light-dark(#f1e9d2, #33302a);
  --radius: 0.7rem;
  --font-size: 15px;
  --font-heading: ui-rounded, "Arial Rounded MT Bold", "Trebuchet MS", var(--font-sans);
}

body { background: var(--dusk) }

main {
  display: grid;
  grid-template-columns: minmax(0, 1fr) 22rem;
  height: 100dvh;
  color: var(--ink);
}

.frame {
  --squares-across: 18;
  --squares-down: 12.5;
  position: relative;
  container-type: size;
  overflow: clip;
  background: var(--dusk);
}

.frame.zoomed-out { --squares-across: 33; --squares-down: 21 }
.zoom { position: absolute; top: 1.5cqw; right: 1.5cqw }

/* The plane is three fields wide. It's centered in its frame, which shows as much of it as fits. */
.plane {
  --square: min(100cqw / var(--squares-across), 100cqh / var(--squares-down));
  position: absolute;
  top: 50%;
  left: 50%;
  translate: -50% -50%;
  width: calc(33 * var(--square));
  outline: none;
  user-select: none;
  touch-action: manipulation;
  -webkit-tap-highlight-color: transparent;
}

.frame:has(.plane:focus-visible)::after {
  content: "";
  position: absolute;
  inset: 0;
  border: 3px solid #fff;
  pointer-events: none;
}

.panel {
  display: flex;
  flex-direction: column;
  gap: 1rem;
  padding: 1.25rem;
  overflow-y: auto;
  background: var(--paper);
}

h1 { margin: 0; font-size: 1.9rem; line-height: 1.05 }
h1.compact { font-size: 1.1rem }

.panel footer { display: flex; justify-content: space-between; margin-top: auto }

.caption { position: absolute; inset: auto 1rem 1.25rem; display: grid; justify-items: center; pointer-events: none }

.caption p {
  margin: 0;
  padding: 0.5em 1.1em;
  border-radius: 1.3em;
  background: #0a1d1fe6;
  color: #fff;
  font-size: clamp(0.8rem, 2cqw, 1.1rem);
  text-align: center;
}

/* A phone, either way up. */
@media (max-width: 52rem), (max-height: 32rem) {
  h1.compact { display: none }
  .panel { gap: 0.5rem; padding: 0.6rem 0.9rem }

  /* This is tight so that three lines fit below the true field on a small phone. */
  .caption { inset: auto 0.25rem 0.2rem }
  .caption p { padding: 0.25em 0.7em; border-radius: 0.8em; line-height: 1.15 }
}

/* Upright, the panel goes under the field. */
@media (max-width: 34rem), (max-width: 52rem) and (height > 32rem) {
  main { grid-template: auto 1fr / minmax(0, 1fr); height: auto; min-height: 100dvh }
  .frame { --squares-across: 13; --squares-down: 9; position: sticky; top: 0; z-index: 1; height: min(88vw, 50dvh) }
  .panel { overflow: visible }
}

/* Sideways, it stays beside the field, which leaves room underneath for its caption. */
@media (width > 34rem) and (max-height: 32rem) {
  main { grid-template-columns: minmax(0, 1fr) min(22rem, 50vw) }
  .frame { --squares-across: 13; --squares-down: 11 }
  .panel { gap: 0.35rem; padding: 0.4rem 0.6rem }
}
