.scoreboard { display: grid; grid-template-columns: 1fr 1fr 1fr; align-items: center; text-align: center }

.score { display: grid; padding: 0.45rem 0; border-radius: var(--radius); color: #fff; font-weight: 600 }
.score b { font: 700 2.2rem / 1 var(--font-heading) }
.red { background: var(--red) }
.blue { background: var(--blue) }

.kicks { display: grid; line-height: 1.3 }
.kicks small { color: var(--muted-foreground) }

.kicks i {
  display: inline-block;
  width: 0.75rem;
  height: 0.75rem;
  margin: 0 0.12rem;
  border: 2px solid var(--ink);
  border-radius: 50%;
  background: var(--ink);
}

.kicks .spent { background: none; opacity: 0.3 }

.status-text h2 { margin: 0 0 0.25rem; font-size: 1.4rem }
.status-text p { min-height: 2lh; margin: 0 }

.controls { display: grid; align-content: start; gap: 0.5rem; min-height: 10.5rem; outline: none }
.controls button { min-height: 2.8rem; font-weight: 700 }
.controls small { color: var(--muted-foreground); text-align: center }

.runners { display: grid; grid-auto-flow: column; grid-auto-columns: 1fr; gap: 0.5rem }
.runners [aria-pressed="true"] { background: var(--ink); color: #fff }

.compass { display: grid; grid-template: repeat(3, 3.3rem) / repeat(3, 1fr); gap: 0.3rem }
.compass button { border: 1px solid; flex-direction: column; gap: 0.1rem; height: auto; padding: 0; font-weight: 400 }
.compass span { display: flex }
.compass button:not(.on-target) { border-color: var(--rule); background: none; color: var(--muted-foreground); box-shadow: none }
.compass .on-target { border-color: var(--ink); background: #fff; font-weight: 700 }
.compass .scores { background: var(--gold) }
.compass button.undo { grid-area: 2 / 2; border-color: transparent; color: var(--ink) }

.goals { display: grid }
.goals button { display: flex; align-items: center; gap: 0.5rem; padding: 0.3rem 0.4rem; border-radius: var(--radius) }
.goals button:hover, .goals [aria-pressed="true"] { background: var(--secondary) }
.goals i { display: flex; padding: 0.3rem; border-radius: 50%; color: #fff; font-size: 0.8rem }
.goals small { margin-left: auto; color: var(--muted-foreground) }

/* On a phone, the card and the move's buttons have to fit on the screen with the field. */
@media (max-width: 52rem), (max-height: 32rem) {
  .score { display: flex; align-items: center; justify-content: center; gap: 0.5rem }
  .score b { font-size: 1.9rem }
  .kicks { line-height: 1.15 }
  .status-text h2 { margin: 0; font-size: 1.25rem }
}

@media (width > 34rem) and (max-height: 32rem) {
  .status-text h2 { font-size: 1.1rem }
  .status-text p { line-height: 1.25 }
  .controls { flex: none; min-height: 9rem }
  .compass { grid-template-rows: repeat(3, 2.8rem); gap: 0.2rem }
  .compass button { gap: 0; line-height: 1.2 }
}
