.help { background: var(--paper) }

header {
  display: flex;
  align-items: center;
  justify-content: space-between;
}

h2 { margin: 0; font: bold 1.3rem var(--font-heading) }

h3 { margin: 0 0 12px; font: bold 1.1rem var(--font-heading) }

.sample {
  display: flex;
  align-items: center;
  gap: 12px;
}

canvas {
  flex: none;
  width: 46px;
  height: 46px;
  background: #dfbf87;
  border-radius: 6px;
}
