section { outline: none }
.chips { display: flex; gap: 5px }

.chips button {
  width: 27px;
  height: 27px;
  border: 1px solid var(--line);
  border-radius: 50%;
  background: var(--well);
  font-weight: 600;
  text-align: center;
}

.chips [aria-pressed=true] { border-color: var(--gold); background: var(--gold); color: var(--velvet) }
.fields { display: grid; grid-template-columns: 5fr 4fr 4fr; gap: 8px }
.fields label { gap: 2px; font-size: 0.82rem; font-weight: 400; color: var(--muted-foreground) }
.fields input { min-width: 0; width: 100%; color: var(--foreground) }
.fields input:invalid { border-color: var(--destructive) }
footer { display: flex; align-items: center; justify-content: space-between; gap: 8px }
