h2 { outline: none }
ol { display: grid; gap: 0.6rem; margin: 0 0 1rem; padding-left: 1.3rem }

.legend {
  display: grid;
  flex: 1;
  grid-template-columns: auto auto;
  align-content: end;
  gap: 0.3rem;
  margin: 0;
  padding: 0;
  color: var(--muted-foreground);
  font-size: 0.85rem;
}

.legend li { display: flex; align-items: center; gap: 0.4rem; margin: 0 }

i { display: grid; place-items: center; width: 1.3rem; height: 1.3rem; border-radius: 0.25rem; background: #57a84f }
i::after { content: ""; width: 70%; height: 70% }
.open::after { border: 2px solid #fff; border-radius: 50%; background: #fff8 }
.guarded::after { border-radius: 20%; background: linear-gradient(135deg, #4f86ffa0 50%, #ff6f7fb0 50%) }
.pass::after { width: 100%; height: 3px; background: #fff; rotate: -45deg }
.scoring::after { background: var(--gold) }
