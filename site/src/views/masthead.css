header {
  grid-area: top;
  display: flex;
  align-items: center;
  justify-content: space-between;
  gap: 6px 22px;
  padding: 9px 18px;
  border-bottom: 1px solid var(--line);
  background: var(--panel);
}

h1 { margin: 0; font-size: 1.45rem; font-weight: 500; color: var(--gold); white-space: nowrap }
em { font-weight: 400; color: var(--muted-foreground) }
p { flex: 1; margin: 0; font-size: 0.85rem; color: var(--muted-foreground) }
.tools { display: flex; align-items: center; gap: 4px }

@media (width < 1200px) {
  .tools span { display: none }
}

@media (width < 1060px) {
  header { flex-wrap: wrap }
  p { flex-basis: 100%; order: 1 }
}

@media (width < 680px) {
  header { justify-content: center; padding-inline: 8px }
  p { order: 0; text-align: center; font-size: 0.8rem }
  .tools { gap: 0 }
}
