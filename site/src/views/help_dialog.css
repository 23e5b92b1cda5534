.help { width: min(520px, 100vw - 16px) }
h2 { font-size: 1.4rem; font-weight: 500; color: var(--gold) }
p { line-height: 1.5 }
.toppling { display: flex; align-items: center; justify-content: center; gap: 24px; font-size: 1.4rem }
.cross { display: grid; grid-template: repeat(3, 32px) / repeat(3, 32px); gap: 3px; font-size: 1rem }
.cross span { display: grid; place-items: center; border-radius: 5px; background: #1c3a80; color: #fff }
.cross :nth-child(1), .cross :nth-child(5) { grid-column: 2 }
.cross :nth-child(2) { grid-column: 1 }
.cross :nth-child(3) { background: var(--gold); color: var(--velvet); font-weight: 700 }
