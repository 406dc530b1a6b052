p { margin: 0 }
fieldset { display: grid; gap: 0.5rem; margin: 0; padding: 0; border: 0 }
legend { margin-bottom: 0.5rem; padding: 0; font-weight: 700 }

.gluings { display: grid; grid-template-columns: 1fr 1fr; gap: 0.5rem }

.choices { display: grid; grid-auto-flow: column; grid-auto-columns: 1fr; gap: 0.5rem }
.starts button { min-height: 2.8rem; font-weight: 700 }

.plain {
  display: grid;
  justify-items: center;
  justify-content: center;
  padding: 0.4rem;
  border: 2px solid var(--rule);
  border-radius: var(--radius);
  font-weight: 600;
  scroll-margin-bottom: 8rem;
}

.plain:disabled { opacity: 0.4 }
.plain[aria-pressed="true"] { border-color: var(--ink); background: #fff }
.gluing svg { --seam-scale: 6.5; width: 4.2rem; height: auto }
.gluing rect { fill: #2f7443 }

.cup-number { display: flex; align-items: center; gap: 0.5rem; margin: 0; font-weight: 700 }
.cup-number input { flex: none; width: calc(50% - 0.25rem); margin-left: auto }

.summary { min-height: 2lh; color: var(--muted-foreground) }

/* On a short screen, the way to start stays in view, with the number that it needs. */
.starts {
  position: sticky;
  bottom: 0;
  display: grid;
  gap: 0.5rem;
  padding-bottom: 0.25rem;
  background: var(--paper);
  box-shadow: 0 0 0 0.35rem var(--paper);
}
