/* The batches' cards, and the beans in them. */

.trays { display: flex; gap: 0.5rem; margin: -2px; padding: 2px; overflow-x: auto; outline: none }
.tray { position: relative; flex: 1 0 6.4rem; padding: 0.5rem 0.55rem; container: tray / inline-size }
.tray:hover { border-color: var(--batch) }
.tray.followed { border-color: var(--batch); box-shadow: 0 0 0 1px var(--batch) }
.face { display: grid; grid-template-columns: minmax(0, 7.75rem) minmax(10.25rem, 1fr); align-items: center; column-gap: 0.6rem; min-height: 7.75rem }
.tray h2 { min-width: 0; padding-right: 1.4rem }
.tray p { margin: 0; font-size: 0.85rem; line-height: 1.35; white-space: nowrap }
.tray .temperature { font-size: 1.5rem; font-weight: 600; letter-spacing: -0.02em }
.trims { display: flex; flex-wrap: wrap; justify-content: center; gap: 0.2rem; margin-top: 0.2rem }
.trims .badge { padding-inline: 0.3rem; background: color-mix(in srgb, var(--batch) 10%, transparent); color: var(--batch) }

/* The name's button covers the whole card. */
.follow { position: static; display: block; max-width: 100%; overflow: hidden; background: none; color: var(--batch); font: inherit; text-overflow: ellipsis; white-space: nowrap }
.follow::after { content: ""; position: absolute; inset: 0 }

.edit-batch { position: absolute; top: 0.4rem; right: 0.4rem }
.batch-editor { --popover-width: 21rem }
.problems { position: absolute; top: 0.4rem; left: 0.4rem; text-decoration: none }
.add-batch { flex: none; padding-inline: 0.4rem; height: auto; border: 1px dashed var(--input); border-radius: 12px }

.beans { grid-row: span 5; width: 100%; overflow: visible }
.dish { fill: light-dark(#f1e9dc, #c2b6a7); stroke: light-dark(#d9ccb8, #74675c); stroke-width: 2 }
.bean { transition: scale 0.2s cubic-bezier(0.3, 3, 0.6, 1) }
.bean ellipse { stroke: rgb(40 20 5 / 0.35); stroke-width: 0.5 }
.crease { fill: none; stroke: rgb(50 30 10 / 0.4); stroke-width: 0.7; stroke-linecap: round }
.bean.popped { scale: 1.12 }
.popped .crease { stroke: rgb(245 220 175 / 0.85); stroke-width: 1 }
.burst { stroke: #ff8a1e; stroke-width: 1.3; stroke-linecap: round; opacity: 0; transition: opacity 0.3s }
.popping .burst { opacity: 1; transition: none }

/* However many batches there are, they stay side by side, and each card makes do with less. */
@container tray (width < 15rem) {
  .face { grid-template-columns: minmax(0, 1fr) 7.7rem; column-gap: 0.4rem }
  .beans { grid-row: span 3 }
  .stage, .dials { grid-column: 1 / -1; text-align: center }
}

@container tray (width < 11.5rem) {
  .face { grid-template-columns: minmax(0, 1fr); text-align: center }
  .beans { grid-row: auto; justify-self: center; max-width: 5rem; margin-top: 1rem }
  .tray h2 { padding: 0; font-size: 1rem }
  .follow { margin-inline: auto }
  .tray .temperature { font-size: 1.25rem }
}

@container tray (width < 10.25rem) {
  .between { display: block; height: 0; overflow: hidden }
  .trims .badge { padding-inline: 0.15rem; font-size: 0.75rem }
}

@media (prefers-reduced-motion: reduce) {
  .bean, .burst { transition: none }
}

/* The row under the cards. */

.batch-tools { --gap: 0.35rem 0.7rem }
.fit { height: auto; max-width: 100%; white-space: normal }
#fit-status { flex: 1 1 14rem; margin: 0; font-size: 0.9rem }

@media (width < 40rem) {
  .batch-tools > button { flex-grow: 1 }
  #fit-status { order: 1; flex-basis: 100% }
  #fit-status:not(:has(span)) { position: absolute }
}
