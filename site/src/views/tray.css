.soles {
  display: grid;
  grid-template-columns: repeat(3, minmax(0, 1fr));
  gap: 8px;
}

.tools {
  display: flex;
  gap: 8px;
}

.tools > button { flex: 1 }

/* On a phone, the soles make one row, so that they fit on the screen with the mat. */
@media (max-width: 900px) {
  .soles {
    grid-template-columns: repeat(6, minmax(0, 1fr));
    gap: 4px;
  }

  .guest { padding: 4px 2px; font-size: 0.75rem }
  .guest small { display: none }
}
