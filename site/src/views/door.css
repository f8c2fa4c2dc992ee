.door {
  display: flex;
  flex-wrap: wrap;
  align-items: center;
  justify-content: space-between;
  gap: 10px 20px;
  padding: 10px max(16px, 50vw - 590px);
  color: var(--paper);
  background: repeating-linear-gradient(90deg, var(--door) 0 118px, #17423a 118px 121px);
  border-bottom: 5px solid var(--brass);
  box-shadow: 0 3px 10px #2b1d1455;
}

.door h1 {
  margin: 0;
  padding: 5px 18px;
  font-size: clamp(1rem, 4.6vw, 1.3rem);
  color: var(--ink);
  background: linear-gradient(#f3d485, #cf9d38);
  border-radius: 6px;
  box-shadow: inset 0 0 0 2px #fff4, 0 2px 3px #0007;
}

nav, .weathers, .leaves {
  display: flex;
  align-items: center;
}

nav {
  flex-wrap: wrap;
  justify-content: center;
  gap: 6px;
}

.weathers, .leaves, nav > button {
  background: #10322b;
  border-radius: var(--radius);
}

button { color: var(--paper); outline-color: var(--brass) }
div > button { background: none }
button:enabled:hover { background: #2f6d5e }
button[aria-pressed="true"]:enabled { color: var(--ink); background: var(--brass) }
.case { font-weight: bold; white-space: nowrap }

@media (max-width: 900px) {
  .door { justify-content: center; gap: 6px 20px; padding: 8px 4px }
}

@media (max-width: 560px) {
  .door h1 { padding-block: 2px }
  nav { gap: 3px }
  nav, button { font-size: 0.75rem }
  .weathers button { padding-inline: 6px }
  .weathers :global(svg) { display: none }
  button.icon { width: 30px; min-width: 0 }
}
