.chart { display: flex; flex-direction: column; gap: 12px; width: min(820px, 100vw - 16px); max-width: none; height: min(900px, 100dvh - 32px); max-height: none; padding: 16px 20px }
header { display: flex; align-items: center; gap: 8px; margin: 0 }
h2 { flex: 1; margin: 0; font-size: 1.4rem; font-weight: 500; color: var(--gold) }
.paper { flex: 1; min-height: 0; margin: 0; overflow: hidden; border-radius: 6px; background: #fff; container-type: size }
.sheet { display: block; width: 100cqw; height: 100cqh; font-family: sans-serif; text-rendering: geometricPrecision }
.sheet path { stroke: #777; stroke-width: 0.6 }
footer { display: flex; flex-wrap: wrap; align-items: center; justify-content: end; gap: 8px; margin: 0 }
footer p { flex: 1 1 280px; margin: 0; font-size: 0.85rem; color: var(--muted-foreground) }
