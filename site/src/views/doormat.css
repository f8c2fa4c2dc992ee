.doormat {
  display: grid;
  border-radius: 4.5% / 5.5%;
  box-shadow: 0 10px 24px -6px #2b1d1488;
}

canvas {
  grid-area: 1 / 1;
  width: 100%;
  height: auto;
  border-radius: inherit;
}

#mat {
  cursor: pointer;
  touch-action: none;
  -webkit-tap-highlight-color: transparent;
}

#splashes { pointer-events: none }

@media (prefers-reduced-motion: reduce) {
  #splashes { display: none }
}
