.cup-card { flex: none; margin: 0; padding: 0; border: 0; background: none }
.cup-card :global(table) { width: 100%; min-width: 0; table-layout: fixed; border-collapse: separate; border-spacing: 2px }

.cup-card :is(th, td) {
  position: relative;
  height: auto;
  padding: 0;
  border: 0;
  border-radius: 0.3rem;
  box-shadow: none;
  font-weight: 700;
  line-height: 1.5;
  text-align: center;
}

.cup-card th[scope="col"] { background: none; color: var(--muted-foreground); font-size: 0.85rem; font-weight: 400; line-height: 1.2 }
.cup-card th[scope="col"]:first-child { width: 4.6rem; color: var(--ink); font-weight: 700 }

.cup-card .red th { background: var(--red); color: #fff }
.cup-card .blue th { background: var(--blue); color: #fff }

.cup-card td { background: var(--rule) }
.cup-card td[aria-current] { outline: 2px solid var(--ink); outline-offset: -2px; background: #fff }
.cup-card td.total { background: none }
