.close-up { display: grid; align-content: center; overflow: clip; border-radius: 6px; background: #fff }
svg { display: block; width: 100%; height: clamp(118px, 19dvh, min(31vw, 150px)); overflow: visible }
.bead { stroke: #777; stroke-width: 0.8 }
text { font: 600 16px sans-serif; text-anchor: middle }

/* A bead that's done fades, but its letter can still be read, to line the next row up on. */
.done .bead { fill-opacity: 0.25; stroke-opacity: 0.25 }
.done text { fill: #555; font-weight: 400 }
.marker { fill: none; stroke: #e6007e; stroke-width: 3.5; filter: drop-shadow(0 0 1px #fff) drop-shadow(0 0 1px #fff) }
