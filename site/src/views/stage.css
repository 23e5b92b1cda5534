.stage { position: relative; display: grid; grid-template: 42px minmax(0, 1fr) / minmax(0, 1fr) }

/* The zoom buttons are moved up into the end of the header, where they cover no corner. */
header { display: flex; align-items: center; gap: 14px; padding: 4px 130px 0 14px }
header label { flex: none; font-size: 0.85rem }
header p { margin: 0; font-size: 0.8rem; line-height: 1.2; color: var(--muted-foreground) }
.window :global(.zoomable-buttons) { top: -35px; bottom: auto }

.window { container-type: size }
.plate { position: relative; width: 100cqmin; height: 100cqmin }
canvas { display: block; width: 100%; height: 100% }
.pourable canvas { cursor: crosshair }
.alert { position: absolute; inset: 45% 10% auto }

@media (width < 1000px) {
  .window { height: min(100vw, 54dvh) }
  .stage { grid-template-rows: 46px auto }
}

/* On a phone, the medallion stays at the top while the controls scroll under it. */
@media (width < 620px) {
  .stage { position: sticky; top: 0; z-index: 2; padding-bottom: 4px; background: var(--velvet) }
  .window { height: min(100vw, 42dvh) }
}
