/* The tracks, which share one time axis. Their labels hang in the margin on the left. */

.tracks { --gutter: 4.75rem; position: relative; margin-left: var(--gutter); font-size: 0.75rem; user-select: none }
.track { position: relative }
.plot { position: absolute; inset: 0; width: 100%; height: 100%; pointer-events: none }
.plot :is(line, polyline) { fill: none; stroke-linecap: round; stroke-linejoin: round; vector-effect: non-scaling-stroke }
.rule { stroke: var(--line) }

.ruler { height: 1.3rem; color: var(--muted-foreground) }
.ruler span { position: absolute; translate: -50% 0 }

.chart { height: clamp(14rem, 31vh, 26rem) }
.curve { stroke: var(--batch); stroke-width: 1.75 }
.curve.followed { stroke-width: 3 }
.bean-colors { opacity: 0.3 }
.drum { stroke: var(--muted-foreground); stroke-dasharray: 6 5; opacity: 0.7 }
.rise { stroke: var(--muted-foreground); stroke-width: 1.75; stroke-dasharray: 0.1 4 }
.stall { stroke: var(--warning-mark); stroke-width: 13; opacity: 0.5 }

.scale { position: absolute; right: calc(100% + 0.6rem); translate: 0 50%; color: var(--muted-foreground); white-space: nowrap }
.scale.right { right: 0; translate: none }
.guide { position: absolute; inset-inline: 0; padding-left: 0.4rem; border-bottom: 1px dashed color-mix(in srgb, var(--primary-text) 45%, transparent); color: var(--primary-text); line-height: 1.4 }

.mark { position: absolute; translate: -50% 50%; pointer-events: none }
.crack { width: 9px; height: 9px; rotate: 45deg; border: 2px solid var(--batch); background: var(--panel) }
