/* Next and Back stay at the foot of the window, and the guide scrolls if it has to. */
.bead-along {
  display: flex;
  flex-direction: column;
  gap: 8px;
  inset: 0;
  width: 100vw;
  max-width: none;
  height: 100dvh;
  max-height: none;
  margin: 0;
  padding: 6px max(12px, 50vw - 350px) 12px;
  border: 0;
  border-radius: 0;
  background: var(--panel);
  font-size: 15px;
  font-variant-numeric: tabular-nums;
  touch-action: manipulation;
}

header { display: flex; align-items: center; justify-content: space-between; margin: 0 }
header button { margin: 0 }
h2 { margin: 0; font-size: 1.4rem; font-weight: 500; color: var(--gold) }
h3, p { margin: 0 }
footer { display: grid; grid-template-columns: 1fr 2fr; gap: 8px; margin: 0 }
footer button { height: 54px; font-size: 1.25rem }

.guide { flex: 1; display: flex; flex-direction: column; gap: 10px; min-height: 0; margin: 0 -4px; padding: 0 4px 4px; overflow-y: auto; overscroll-behavior: contain; outline: none }
.guide > * { flex: none }

.swatch { display: block; padding: 2px 7px; border-radius: 6px; box-shadow: inset 0 0 0 1px #fff5; font-weight: 600; text-align: center }
.large { grid-column: 2; min-width: 92px; font-size: 40px; line-height: 1.2 }

.now { display: flex; align-items: center; justify-content: space-between; gap: 8px; min-height: 76px }
.now h3 { font-size: 20px; white-space: nowrap }
.now .finished { flex: 1; font-size: 40px; color: var(--gold); text-align: center }
.way { display: flex; align-items: center; gap: 4px }
.run { display: grid; align-items: center; justify-items: end; gap: 2px 8px }
.run .skip { font-size: 20px; font-weight: 600; line-height: 1.1; text-align: end }
.rest { font-weight: 600; line-height: 1.1; text-align: end }
.run small { grid-column: 1 / 3; font-size: 13px; color: var(--muted-foreground) }
.skip, .rest { color: var(--gold) }

.guide > .runs { flex: 1 1 0; display: flex; flex-wrap: wrap; align-content: start; align-items: center; gap: 7px; min-height: 76px; margin: 0; padding: 7px; overflow-y: auto; border-radius: 6px; background: var(--well); list-style: none }
.runs li { margin: 0; border-radius: 6px }
.runs .done { opacity: 0.5 }
.runs [aria-current=step] { outline: 3px solid #fff; outline-offset: 1px }

/* On a desktop, the close-up has whatever room the list of runs doesn't need. */
@media (width >= 620px) and (height >= 500px) {
  .guide > .enlarged { flex: 1 0 auto }
  .guide > .runs { flex: 0 1 auto; max-height: 24dvh }
}

.tallies dl { display: flex; flex-wrap: wrap; gap: 4px 6px; margin: 4px 0 0 }
.tallies dl div { display: grid; justify-items: center; min-width: 44px }
.tallies dd { margin: 0 }

.directions { display: flex }
.directions :global(button) { flex: auto; padding-inline: 4px }
.directions :global([aria-pressed=true]) { color: var(--gold); opacity: 1 }

.jump { display: flex; flex-flow: row wrap; align-items: center; gap: 4px 6px; margin: 0 }
.jump label { display: flex; align-items: center; gap: 8px }
.jump input { width: 64px; font-size: 16px }
.jump .end { margin-inline-start: auto }
.jump p { flex-basis: 100% }
