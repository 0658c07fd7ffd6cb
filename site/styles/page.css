/* The page's colors and frame. */

:root {
  --font-size: 14px;
  --font-heading: "Iowan Old Style", "Palatino Linotype", Georgia, serif;
  --paper: light-dark(#f6f0e7, #171210);
  --panel: light-dark(#fffdf9, #221b18);
  --line: light-dark(#e7ddcf, #3a302a);
}

html, body { background: var(--paper) }
body { font-variant-numeric: tabular-nums }

/* Batches have cool colors, to keep them apart from the beans' own. */
.batch-0 { --batch: light-dark(#0d8378, #45cbbd) }
.batch-1 { --batch: light-dark(#2f5fd0, #84a9ff) }
.batch-2 { --batch: light-dark(#b0348a, #f289d0) }
.batch-3 { --batch: light-dark(#5a7d10, #afd35a) }
.batch-4 { --batch: light-dark(#7446d2, #bda0ff) }
.batch-5 { --batch: light-dark(#4d5d6b, #b3c2cf) }

.control-heat { --control: light-dark(#c2410c, #fb923c) }
.control-air { --control: light-dark(#0e7490, #67cbe6) }

.app { max-width: 110rem; margin-inline: auto; padding: 0 1.25rem 2rem }
.app > main { display: grid; grid-template-columns: minmax(0, 1fr); gap: 0.85rem }

.top { display: flex; flex-wrap: wrap; align-items: center; gap: 0.5rem 1rem; padding-block: 0.8rem }
.top h1 { display: flex; align-items: center; gap: 0.5rem; margin: 0; font-size: 1.35rem }
.top h1 svg { color: var(--primary-text) }

.unread { margin-block: 0 0.85rem }
.unread p { margin: 0 }

.panel { padding: 0.9rem 1rem; border: 1px solid var(--line); border-radius: 12px; background: var(--panel) }
.panel h2 { margin: 0; font-size: 1.1rem }

/* These hold names, which may be one long word, such as a lot code. */
.hint, .firing-times, .findings, .verdict, .batch-tools, .toast { overflow-wrap: anywhere }

.tools { --gap: 0.15rem }

/* The kept plans, in the Recipes menu. */
.earlier { max-width: 20rem }
.earlier p { margin: 0; padding: 0.25rem 0.55rem; font-size: 0.8rem; font-weight: 600 }
.earlier button { display: grid; gap: 0; padding-block: 0.25rem; white-space: normal; overflow-wrap: anywhere }

/* A setting is a label, a slider and a field, in a row. */
.settings { display: grid; gap: 0.45rem }
.setting { display: grid; grid-template-columns: 4.4rem minmax(0, 1fr) 6.4rem; align-items: center; gap: 0.5rem; font-size: 0.9rem }
.setting input { width: 100%; min-width: 0 }
.setting .input { gap: 0.25rem; padding-right: 0.45rem }
.setting .input input { padding-inline: 0.3rem 0; text-align: end }
.setting .input span { flex: 0 0 1.5rem; padding: 0; color: var(--muted-foreground); font-size: 0.8rem }

@media (width < 40rem) {
  .app { padding-inline: 0.6rem }
  .tools { flex: 1 0 100%; justify-content: space-between }
}

@media (width >= 70rem) {
  .app > main { grid-template-columns: minmax(0, 1fr) 23rem }
  .app > main > * { grid-column: 1 }
  .app > main > .recipe { position: sticky; top: 0.85rem; grid-area: 1 / 2 / 5; align-self: start; max-height: calc(100vh - 1.7rem); overflow-y: auto }
}

.help { width: 52rem; max-width: calc(100vw - 2rem) }
.help h2 { margin: 0 }
.terms { display: block; margin: 0 }
.terms dt { color: var(--foreground); font-weight: 600 }
.terms dd { margin: 0 0 0.6rem }
