.soles {
  display: grid;
  grid-template-columns: repeat(3, minmax(0, 1fr));
  gap: 8px;
}

/* A card with no count of ways still lines up with those that have one. */
.guest { align-content: start }

/* There's nothing to scroll to sideways, so a finger that slips that way is still tapping. */
.guest { touch-action: pan-y pinch-zoom }

/* A label or a count goes as a drag begins, and a touch that began on it would go with it. */
.guest > * { pointer-events: none }

.placed :global(.portrait) { opacity: 0.35 }

.whereabouts {
  position: absolute;
  top: 28%;
  padding: 1px 7px;
  font-size: 0.75rem;
  font-weight: bold;
  color: white;
  background: color-mix(in srgb, var(--mud) 75%, black);
  border-radius: 4px;
  rotate: -8deg;
}

.guest .ways { color: var(--ink) }
.guest .stuck { font-weight: bold; color: #1b2a6b }

.toolbox {
  display: grid;
  grid-template-columns: minmax(0, 1fr);
  align-content: start;
  gap: 12px;
}

.tools {
  display: flex;
  flex-wrap: wrap;
  gap: 8px;
}

.tools button { padding-inline: 8px }
.tools > button { flex: 1 }
.kinds, .kinds button { flex: auto }

/* The room that `roomy` leaves may be one line, and the pencil's instructions can take two. */
.instructions {
  min-height: 2lh;
  color: var(--faded-ink);
}

/* On a phone, the soles make one row, so that they fit on the screen with the mat. */
@media (max-width: 900px) {
  .soles {
    grid-template-columns: repeat(6, minmax(0, 1fr));
    gap: 4px;
  }

  .tools button { padding-inline: 6px }
  .guest { padding: 4px 2px; font-size: 0.75rem }
  .guest small { display: none }
  .guest .ways { display: block; margin-inline: -4px; font-size: 0.6875rem; white-space: nowrap }

  /* The label is in ink, since red or green mud on something so small would look like a verdict. */
  .whereabouts {
    padding: 1px 2px;
    font-size: 0.625rem;
    font-weight: normal;
    line-height: 1.1;
    text-align: center;
    white-space: normal;
    background: var(--faded-ink);
    rotate: none;
  }
}

/* A little less room round the words keeps the cards, and the stamp's tools, in one row each. */
@media (max-width: 359px) {
  .soles { gap: 2px }
  .guest { padding-inline: 0 }
  .guest .ways { margin-inline: -2px }
  .tools button { padding-inline: 4px; font-size: 0.875rem }
}

/* The narrowest screens have no room for a row of six counts. */
@media (max-width: 319px) {
  .soles { grid-template-columns: repeat(3, minmax(0, 1fr)) }
}
