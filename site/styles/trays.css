/* The batches' cards, and the beans in them. */

.trays { display: flex; flex-wrap: wrap; gap: 0.85rem; outline: none }
.tray { position: relative; display: flex; flex: 1 1 15.5rem; min-width: 0; align-items: center; gap: 0.6rem; padding: 0.5rem 0.6rem }
.tray:hover { border-color: var(--batch) }
.tray.followed { border-color: var(--batch); box-shadow: 0 0 0 1px var(--batch) }
.tray .about { flex: 1 0 10.25rem; min-width: 0 }
.tray h2 { padding-right: 1.6rem }
.tray p { margin: 0; font-size: 0.85rem; line-height: 1.35; white-space: nowrap }
.tray .temperature { font-size: 1.5rem; font-weight: 600; letter-spacing: -0.02em }

/* The name's button covers the whole card. */
.follow { position: static; display: block; max-width: 100%; overflow: hidden; background: none; color: var(--batch); font: inherit; text-overflow: ellipsis; white-space: nowrap }
.follow::after { content: ""; position: absolute; inset: 0 }

.edit-batch { position: absolute; top: 0.4rem; right: 0.4rem }
.batch-editor { --popover-width: 21rem }
.problems { position: absolute; bottom: 0.5rem; left: 0.5rem; text-decoration: none }
.add-batch { height: auto; border: 1px dashed var(--input); border-radius: 12px }

.beans { flex: 0 1 7.75rem; min-width: 0; height: 7.75rem; overflow: visible }
.dish { fill: light-dark(#f1e9dc, #8d8176); stroke: light-dark(#d9ccb8, #554a42); stroke-width: 2 }
.bean { transition: scale 0.2s cubic-bezier(0.3, 3, 0.6, 1) }
.bean ellipse { stroke: rgb(40 20 5 / 0.35); stroke-width: 0.5 }
.crease { fill: none; stroke: rgb(50 30 10 / 0.4); stroke-width: 0.7; stroke-linecap: round }
.bean.popped { scale: 1.12 }
.popped .crease { stroke: rgb(245 220 175 / 0.85); stroke-width: 1 }
.burst { stroke: #ff8a1e; stroke-width: 1.3; stroke-linecap: round; opacity: 0; transition: opacity 0.3s }
.popping .burst { opacity: 1; transition: none }

@media (prefers-reduced-motion: reduce) {
  .bean, .burst { transition: none }
}
