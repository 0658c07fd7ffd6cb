/* The roast sheets, on the screen and on paper. */

.sheets h2 { margin: 0 }

.roast-sheet { overflow-wrap: anywhere }
.roast-sheet h3 { margin: 0 0 0.5rem; font-size: 1.5rem }
.roast-sheet h4 { margin: 0; font: inherit; font-weight: 600 }
.roast-sheet p { margin: 0 0 0.5rem }
.roast-sheet :is(ul, li) { margin-block: 0 }
.roast-sheet dl { display: flex; flex-wrap: wrap; gap: 0.5rem 2rem; margin: 0.8rem 0; break-inside: avoid }
.roast-sheet dl div { display: block }
.roast-sheet dt { font-size: 0.85rem }
.roast-sheet dd { margin: 0; font-weight: 600 }
.roast-sheet :is(th, td) { height: auto; padding: 0.35rem 0.5rem 0.35rem 0; white-space: normal; overflow-wrap: normal }
.roast-sheet :is(th, td):last-child { padding-right: 0; white-space: nowrap }

@media screen {
  .sheets { width: 46rem; max-width: calc(100vw - 1rem) }
  .roast-sheet { margin-top: 1rem; padding-top: 1rem; border-top: 2px solid var(--line) }
}

@media screen and (width < 40rem) {
  .sheets { padding-inline: 0.7rem }
  .roast-sheet :is(th, td) { font-size: 0.85rem }
}

@media print {
  html, body, .sheets { background: #fff }
  .sheets { display: block }
  .app > :has(~ .sheets), .sheets > header, .rounding, .toasts { display: none }
  .roast-sheet, .roast-sheet * { border-color: #000; background: none; box-shadow: none; color: #000 }
  .roast-sheet { font-size: 11pt }
  .roast-sheet tr { --row-background: #fff }
  .roast-sheet + .roast-sheet { break-before: page }
}
