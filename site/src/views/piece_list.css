section { outline: none }
header p { display: flex; align-items: center; gap: 2px }
.long header p { color: var(--gold) }

ul { margin: 0 -12px 0 0; padding: 0 }

/* Three rows show, and the rest are scrolled to. */
.long ul { max-height: calc(3 * var(--row-height, 62px)); overflow-y: auto; scrollbar-width: thin }

li { display: flex; align-items: center; gap: 10px; min-height: var(--row-height, 62px); margin: 0; padding-block: 4px }
li .note { color: var(--foreground) }
footer { display: flex; flex-wrap: wrap; gap: 2px; margin-top: 3px }
footer :global(button) { scroll-margin-block: 2rem 0.5rem }
