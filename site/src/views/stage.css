.stage { position: relative; display: grid; place-items: center; container-type: size }
.plate { position: relative; width: calc(100cqmin - 24px); aspect-ratio: 1 }
canvas { position: absolute; width: 100%; height: 100% }
.alert { position: absolute }

@media (width < 1000px) {
  .stage { height: min(100vw, 72dvh) }
}
