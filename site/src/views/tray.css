.soles {
  display: grid;
  grid-template-columns: repeat(3, minmax(0, 1fr));
  gap: 8px;
}

.placed :global(.portrait) { opacity: 0.35 }

.placed::after {
  content: "on the mat";
  position: absolute;
  top: 28%;
  padding: 1px 7px;
  font-size: 0.75rem;
  font-weight: bold;
  color: white;
  background: color-mix(in srgb, var(--mud) 75%, black);
  border-radius: 4px;
  rotate: -8deg;
}

.tools {
  display: flex;
  gap: 8px;
}

.tools button { padding-inline: 8px }
.tools > button { flex: 1 }

.advice {
  min-height: 2lh;
  color: var(--faded-ink);
}

/* On a phone, the soles make one row, so that they fit on the screen with the mat. */
@media (max-width: 900px) {
  .soles {
    grid-template-columns: repeat(6, minmax(0, 1fr));
    gap: 4px;
  }

  .guest { padding: 4px 2px; font-size: 0.75rem }
  .guest small { display: none }
  .placed::after { content: "✓"; padding: 0 6px }
}
