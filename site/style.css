@import "stet/look";

@palette { color: #1f5145; gray: warm }

:root {
  --font-heading: Georgia, "DejaVu Serif", serif;
  --radius: 10px;
  --ink: #2b1d14;
  --faded-ink: #6b5846;
  --paper: #fffaee;
  --paper-edge: #d8c8a8;
  --brass: #e2b44e;
  --door: #1f5145;
}

/* The page is a tiled porch, with the front door along its top. */
.porch {
  min-height: 100dvh;
  color: var(--ink);
  background: repeating-conic-gradient(from 45deg, #e9e1d0 0 25%, #e1d7c3 0 50%) center top / 120px 120px;
}

/* The mat is as large as the window's height allows. */
main {
  display: grid;
  grid-template-columns: minmax(0, clamp(520px, (100dvh - 225px) * 1.23, 900px)) minmax(360px, 410px);
  justify-content: center;
  align-items: start;
  gap: 12px 28px;
  padding: 16px;
}

.step {
  display: grid;
  gap: 12px;
}

/* The mat stays in view while the reviews are scrolled. */
@media (min-width: 901px) and (min-height: 620px) {
  .step { position: sticky; top: 16px }
}

/* The bubble has spare room, so that a longer remark doesn't push the mat down. */
.speech {
  --edge: var(--paper-edge);
  position: relative;
  z-index: 1;
  display: grid;
  place-items: center;
  min-height: calc(2lh + 20px);
  margin: 0;
  scroll-margin: 4px;
  padding: 8px 20px;
  font: italic 1rem / 1.35 var(--font-heading);
  text-align: center;
  text-wrap: balance;
  background: var(--paper);
  border: 2px solid var(--edge);
  border-radius: 18px;
}

.speech::after {
  content: "";
  position: absolute;
  bottom: -10px;
  width: 16px;
  height: 16px;
  background: inherit;
  border: solid var(--edge);
  border-width: 0 2px 2px 0;
  rotate: 45deg;
}

.mood-cross { --edge: #d81e1e; background: #fff1ea }
.mood-pleased { --edge: #1f7a45; background: #f3fbef }

/* These words take the room that their longest would. src/views/steady.stet says why. */
.roomy { display: grid }
.roomy > span, .roomy::after { grid-area: 1 / 1 }
.roomy::after { content: attr(data-longest); visibility: hidden }

/* Stet's look shrinks a pressed button, which takes its edge out from under the pointer. */
button:active { scale: none; transform: none }

.readout {
  margin: 0;
  color: var(--faded-ink);
  text-align: center;
}

.panel {
  display: grid;
  grid-template-columns: minmax(0, 1fr);
  gap: 12px;
  padding: 16px;
  background: var(--paper);
  border: 1px solid var(--paper-edge);
  border-radius: 16px;
  box-shadow: 0 6px 16px -8px #2b1d1466;
}

.panel > header {
  display: flex;
  align-items: baseline;
  justify-content: space-between;
  gap: 12px;
}

.panel h2 { margin: 0; font: bold 1.15rem var(--font-heading) }
.panel p { margin: 0 }
.tally { color: var(--faded-ink); white-space: nowrap }

.portrait {
  width: 100%;
  max-width: 96px;
  height: auto;
}

/* A visitor's card. Its view sets --mud. */
.guest {
  position: relative;
  display: grid;
  justify-items: center;
  justify-content: stretch;
  gap: 0;
  padding: 8px 4px;
  line-height: 1.3;
  background: #f6ecd6;
  border: 2px solid transparent;
  border-radius: 12px;
  user-select: none;
}

.guest strong { margin-top: 4px }
.guest small { color: var(--faded-ink) }
.guest:hover { border-color: color-mix(in srgb, var(--mud) 45%, transparent) }

.guest[aria-pressed="true"] {
  background: white;
  border-color: var(--mud);
  box-shadow: 0 3px 10px -3px var(--mud);
}

@media (max-width: 900px) {
  .speech { min-height: calc(3lh + 16px); padding: 6px 10px; font-size: 0.85rem }

  /* A solved case's line isn't roomy, and may be one line long. */
  .readout { min-height: 2lh; font-size: 0.8rem; line-height: 1.3 }
  .panel { padding: 12px 10px }

  /* A finger on the mat doesn't scroll, so the mat mustn't fill a screen that's on its side. */
  main {
    grid-template-columns: minmax(0, clamp(344px, (100svh - 90px) * 1.23, 640px));
    padding: 10px 8px 24px;
  }
}
