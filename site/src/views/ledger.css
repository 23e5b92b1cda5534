dl { display: flex; justify-content: space-between; margin: 0; font-variant-numeric: tabular-nums }
dl div { display: flex; flex-direction: column-reverse }
dt { font-size: 0.8rem; color: var(--muted-foreground) }
dd { margin: 0; font-weight: 600; white-space: nowrap }

/* The three figures read as a sum. */
dl div + div { text-align: end; flex: auto }
dl div + div dd { display: flex }
dl div + div dd::before { content: "="; flex: auto; text-align: center; font-weight: 400; color: var(--muted-foreground) }
dl div:last-child dd::before { content: "+" }

.balance { height: 5px; overflow: hidden; border-radius: 3px; background: #6b3b30 }
.balance div { height: 100%; background: var(--gold) }
