.outlines { display: grid; grid-template-columns: repeat(5, 1fr); gap: 4px }
.outlines button { display: grid; place-items: center; height: 38px; border-radius: 8px }
.outlines button:hover, .outlines [aria-pressed=true] { background: var(--well) }
svg { width: 28px; height: 28px; fill: none; stroke: var(--muted-foreground); stroke-linejoin: round }
[aria-pressed=true] svg { fill: var(--gold); stroke: var(--gold) }
