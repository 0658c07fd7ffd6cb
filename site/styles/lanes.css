/* The lanes for heat and air, and the bars for the phases. */

.track > .label { position: absolute; top: 50%; right: calc(100% + 0.6rem); max-width: calc(var(--gutter) - 0.3rem); overflow: hidden; translate: 0 -50%; font-weight: 600; text-overflow: ellipsis; white-space: nowrap }

.lane { height: clamp(4.5rem, 9vh, 7rem); margin-block: 1rem; background: color-mix(in srgb, var(--line) 25%, transparent) }
.lane > .label { display: flex; align-items: center; gap: 0.25rem; color: var(--control); font-size: 0.9rem }
.lane .plot { overflow: visible }
.lane-heat { --control: light-dark(#c2410c, #fb923c) }
.lane-air { --control: light-dark(#0e7490, #67cbe6) }
.level-area { fill: var(--control); opacity: 0.13 }
.level { stroke: var(--batch); opacity: 0.55 }
.level.followed { stroke-width: 2.25; opacity: 1 }

.phases { height: 1.35rem; margin-top: 3px }
.phases > .label { color: var(--batch) }
.phase { position: absolute; inset-block: 0; display: flex; align-items: center; justify-content: center; gap: 0.3rem; overflow: hidden; container-type: inline-size; white-space: nowrap }
.phase:first-of-type { border-start-start-radius: 4px; border-end-start-radius: 4px }
.phase:last-of-type { border-start-end-radius: 4px; border-end-end-radius: 4px }
.phase-drying { background: #c3cca0; color: #252b12 }
.phase-browning { background: #e2b66c; color: #3b2708 }
.phase-development { background: #7c4726; color: #fff4e6 }

/* A short phase drops its name, and then its length, which are both in the results too. */
@container (width < 7rem) { .phase span { display: none } }
@container (width < 1.9rem) { .phase b { display: none } }
