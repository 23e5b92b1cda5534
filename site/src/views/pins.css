/* Pins keep their size on the screen as the medallion is zoomed. */
.pin, .echo {
  position: absolute;
  translate: -50% -50%;
  scale: calc(1 / var(--zoom));
  border: 1.5px solid #fff;
  border-radius: 50%;
  box-shadow: 0 0 0 1.5px #000a, 0 2px 6px #000a;
}

.pin {
  width: 24px;
  height: 24px;
  background: #0e0c0bd0;
  color: #fff;
  font-size: 12px;
  font-weight: 700;
  line-height: 1;
  text-align: center;
  cursor: grab;
  touch-action: none;
}

.pin:active { cursor: grabbing }
.pin[aria-pressed=true] { z-index: 1; background: var(--gold); color: var(--velvet) }
.echo { width: 12px; height: 12px; background: var(--gold); pointer-events: none }

@media (pointer: coarse) {
  .pin::before { content: ""; position: absolute; inset: -10px }
}
