/* The lanes for heat and air, and the bars for the phases. */

.track > .label { position: absolute; top: 50%; right: calc(100% + 0.6rem); max-width: calc(var(--gutter) - 0.3rem); overflow: hidden; translate: 0 -50%; font-weight: 600; text-overflow: ellipsis; white-space: nowrap }

.lane { outline: none; height: clamp(4.5rem, 9vh, 7rem); margin-block: 1rem; background: color-mix(in srgb, var(--line) 25%, transparent) }
.lane > .label { display: flex; align-items: center; gap: 0.25rem; color: var(--control); font-size: 0.9rem }
.lane .plot { overflow: visible }
.level-area { fill: var(--control); opacity: 0.13 }
.level { stroke: var(--batch); opacity: 0.55 }
.level.followed { stroke-width: 2.25; opacity: 1 }

.phases { height: 1.35rem; margin-top: 3px }
.phases > .label { color: var(--batch) }
.phase { position: absolute; inset-block: 0; display: flex; align-items: center; justify-content: center; gap: 0.3rem; overflow: hidden; container-type: inline-size; white-space: nowrap }
.phase:first-of-type { border-start-start-radius: 4px; border-end-start-radius: 4px }
.phase:last-of-type { border-start-end-radius: 4px; border-end-end-radius: 4px }
.phase-drying { background: #c3cca0; color: #252b12 }
.phase-browning { background: #e2b66c; color: #3b2708 }
.phase-development { background: #7c4726; color: #fff4e6 }

/* A short phase drops its name, and then its length, which are both in the results too. */
@container (width < 7rem) { .phase span { display: none } }
@container (width < 1.45rem) { .phase b { display: none } }

.handle { position: absolute; z-index: 2; display: flex; align-items: center; gap: 0.1rem; width: max-content; height: 1.45rem; min-height: 0; padding: 0 0.4rem 0 0.25rem; translate: -50% 50%; border: 1.5px solid var(--control); border-radius: 0.75rem; background: var(--panel); box-shadow: 0 1px 3px rgb(0 0 0 / 0.2); color: var(--control); font-size: 0.8rem; font-weight: 600; cursor: grab; touch-action: none }
.handle svg { width: 0.85rem; height: 0.85rem }
.handle:active { cursor: grabbing }
.handle[aria-pressed=true] { z-index: 3; background: var(--control); color: var(--panel) }
.handle.waiting { translate: 0.3rem 50%; border-style: dashed; box-shadow: none }
.phases .handle { --control: var(--foreground); translate: -0.2rem 50% }

.timeline .hint { margin-top: 0.7rem; padding: 0 }

/* The drop's handle sits past the end of its bar, where a phone has little room. */
@media (width < 40rem) {
  .phases .handle { padding-inline: 0.2rem; translate: 0 50%; font-size: 0.75rem }
  .phases .handle svg { display: none }
  .phase { font-size: 0.7rem }
}
