@import "stet/look";

@palette { color: #dcb765; gray: warm }

:root {
  --font-heading: "Iowan Old Style", "Palatino Linotype", Palatino, Georgia, "Liberation Serif", serif;
  --font-size: 14px;
  --gold: #dcb765;
  --velvet: #0e0c0b;
  --panel: #171412;
  --line: #2e2924;
  --well: #221e1a;
  background: var(--velvet);
}

/* The frame: a medallion on velvet, between two panels. */

.studio {
  display: grid;
  grid-template: "top top top" auto "left main right" minmax(0, 1fr) / 292px minmax(0, 1fr) 292px;
  height: 100dvh;
  background: var(--velvet);
}

main {
  grid-area: main;
  display: grid;
  grid-template: minmax(0, 1fr) auto / minmax(0, 1fr);
  background: radial-gradient(closest-corner at 50% 42%, #2b231d, var(--velvet));
}

.panel {
  overflow-y: auto;
  background: var(--panel);

  &.left { grid-area: left; border-right: 1px solid var(--line) }
  &.right { grid-area: right; border-left: 1px solid var(--line) }
  section { display: grid; grid-template-columns: minmax(0, 1fr); gap: 10px; padding: 14px 18px 16px }
  section + section { border-top: 1px solid var(--line) }
  header { display: flex; align-items: center; justify-content: space-between }
  h2 { margin: 0; font-size: 1.2rem; font-weight: 500; color: var(--gold) }
  p { margin: 0; font-size: 0.82rem; line-height: 1.45; color: var(--muted-foreground) }
  .segmented { display: flex }
  .segmented button { flex: auto; padding-inline: 6px }
}

/* While she's beading, the foot of the window is for Next and Back. */
:root:has(.bead-along) {
  .toasts { --toasts-inset: auto 1rem 9rem auto }
  #notices { bottom: 9rem }
}

.slider {
  grid-template-columns: auto auto;
  justify-content: space-between;
  gap: 2px;

  .reading { font-weight: 400; color: var(--muted-foreground); font-variant-numeric: tabular-nums; text-align: end }
  input { grid-column: 1 / -1; width: 100% }
}

@media (width < 1000px) {
  .studio { grid-template: "top top" "main main" "left right" 1fr / 1fr 1fr; height: auto; min-height: 100dvh }
  .panel.left { border-right: 0 }
}

@media (width < 620px) {
  :root { scroll-padding-top: calc(42dvh + 56px) }
  .studio { display: block }
  main { display: contents }
  .panel.right { border-top: 1px solid var(--line); border-left: 0 }
}
