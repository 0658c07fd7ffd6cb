/* The recipe's list of steps, and the editor that opens under one. */

.recipe { display: grid; grid-template-columns: minmax(0, 1fr); align-content: start; gap: 0.5rem; padding-inline: 0.7rem; outline: none }
.recipe-name { width: 100%; padding-inline: 0.3rem; border-color: transparent; background: none; box-shadow: none; font: 700 1.2rem var(--font-heading) }
.recipe-name:hover { border-color: var(--input) }
.hint { margin: 0; padding-inline: 0.3rem; font-size: 0.8rem }
.no-keyframes { margin: 0; padding: 0.6rem }

/* The sortable rows lose their boxes, and each handle sits inside its row's own padding. */
.steps .keyframes { gap: 0 }
.steps .keyframes > li { position: relative; gap: 0; margin: 0; padding: 0; border: 0; background: var(--panel) }
.steps .keyframes > li > button { position: absolute; top: 0.55rem; left: 0; z-index: 1; width: 1.5rem; min-width: 0 }

.steps > .step { --control: var(--muted-foreground) }
.step { flex: 1; min-width: 0; border-radius: 8px }
.step.open { background: var(--paper); box-shadow: inset 0 0 0 1px var(--line) }
.summary { display: flex; align-items: center; gap: 0.55rem; width: 100%; padding: 0.35rem 0.6rem 0.35rem 1.6rem; border-radius: 8px; text-align: start }
.step:not(.open) .summary:hover { background: var(--paper) }
.summary .number { display: grid; flex: none; align-self: start; place-items: center; width: 1.6rem; height: 1.6rem; margin-top: 0.3rem; border: 1.5px solid var(--control); border-radius: 50%; color: var(--control); font-size: 0.8rem; font-weight: 600 }
.fired .number { background: var(--control); color: var(--panel) }
.what { display: grid; flex: 1; line-height: 1.3; white-space: normal }
.what b { font-weight: 600 }
.what small { display: flex; align-items: center; gap: 0.2rem; color: var(--muted-foreground) }
.what .badge { justify-self: start; height: auto; margin-top: 0.15rem; white-space: normal; overflow-wrap: anywhere }
.summary svg { width: 0.85rem; height: 0.85rem }
.when { color: var(--muted-foreground); font-size: 0.9rem }

.editor { padding: 0.3rem 0.6rem 0.6rem }
.anchors { display: flex }
.anchors button { flex: 1 1 auto; gap: 0.2rem; padding-inline: 0.25rem }
.editor-end { display: flex; align-items: center; justify-content: space-between }
.firing-times { display: flex; flex-wrap: wrap; gap: 0 0.7rem; margin: 0; padding: 0; font-size: 0.8rem; list-style: none }
.firing-times li { margin: 0 }

.add-steps, .whole-recipe { display: grid; grid-template-columns: 1fr 1fr; gap: 0.5rem }
.whole-recipe { margin-top: 0.3rem; padding-top: 0.7rem; border-top: 1px solid var(--line) }
.whole-recipe button { padding-inline: 0.4rem; font-size: 0.9rem; white-space: normal }
.whole-recipe .hint, .sort-steps { grid-column: 1 / -1 }
