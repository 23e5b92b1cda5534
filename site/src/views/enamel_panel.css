.palettes { display: grid; grid-template-columns: repeat(4, 1fr); gap: 8px }
.palettes button { display: flex; gap: 0; height: 24px; overflow: hidden; border-radius: 6px; box-shadow: 0 0 0 1px #fff2 }
.palettes span { flex: 1; height: 100% }
.palettes span:nth-child(-n + 3) { flex: 2 }
.palettes [aria-pressed=true] { box-shadow: 0 0 0 2px var(--panel), 0 0 0 3.5px var(--gold) }

.pots { display: flex; justify-content: space-around }
.pot { display: grid; place-items: center; gap: 3px; min-width: 40px; color: #fff }
.pot.pale { color: #000 }
.pot input, .pot b { grid-area: 1 / 1 }
.pot b { pointer-events: none }
.pot small { font-size: 0.74rem; color: var(--muted-foreground); font-variant-numeric: tabular-nums }
.pot input { width: 36px; height: 36px; padding: 0; border: 2px solid #a98640; border-radius: 50%; cursor: pointer }
.pot input::-webkit-color-swatch-wrapper { padding: 0 }
.pot input::-webkit-color-swatch { border: 0; border-radius: 50% }
.pot input::-moz-color-swatch { border: 0; border-radius: 50% }
