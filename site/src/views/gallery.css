.gallery { display: flex; justify-content: safe center; padding: 6px 4px 8px; overflow-x: auto; scrollbar-width: thin }

button {
  display: grid;
  flex: none;
  justify-items: center;
  gap: 3px;
  width: 75px;
  padding: 5px 0 3px;
  border-radius: 8px;
  font-size: 11px;
  color: var(--muted-foreground);
  white-space: nowrap;
}

button:hover, [aria-pressed=true] { background: #ffffff0d; color: var(--gold) }

.dice {
  display: grid;
  place-items: center;
  width: 50px;
  height: 50px;
  border: 1.5px dashed #6d5a35;
  border-radius: 50%;
  font-size: 20px;
  color: var(--gold);
}
