.panel { gap: 8px }

article {
  display: grid;
  grid-template-columns: 54px 1fr;
  align-items: center;
  gap: 8px;
  padding-block: 6px;
  border-top: 1px dashed var(--paper-edge);
}

h3 {
  display: flex;
  justify-content: space-between;
  margin: 0;
  font-size: 0.9rem;
}

.stars { color: #a86f00; letter-spacing: 1px }

q {
  display: block;
  font: italic 0.8rem / 1.35 var(--font-heading);
}

.facts {
  display: block;
  font-size: 0.75rem;
  line-height: 1.35;
  color: var(--faded-ink);
}

.yours {
  padding: 8px 12px;
  background: #f9e9bd;
  border-radius: 10px;
}

@media (prefers-reduced-motion: no-preference) {
  article { animation: arrive 400ms backwards }
}

@keyframes arrive {
  from { opacity: 0; translate: 0 12px }
}
