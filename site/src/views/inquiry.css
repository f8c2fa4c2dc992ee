.choices {
  display: grid;
  grid-template-columns: 1fr 1fr;
  gap: 12px;
}

.guest {
  padding-block: 14px;
  font-size: 1.1rem;
  border-color: var(--mud);
}

.guest:hover { background: white }
.guest:disabled { opacity: 0.4; text-decoration: line-through }

.findings {
  margin: 0;
  padding: 0;
  list-style: none;
}

li {
  display: flex;
  justify-content: space-between;
  margin: 0;
  padding-block: 8px;
  border-top: 1px dashed var(--paper-edge);
}

b {
  padding: 2px 9px;
  color: white;
  background: color-mix(in srgb, var(--mud) 80%, black);
  border-radius: 99px;
}
