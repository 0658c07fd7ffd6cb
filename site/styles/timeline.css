/* The tracks, which share one time axis. Their labels hang in the margin on the left. */

/* A roast can outgrow the axis while a drag holds that still. */
.timeline { overflow: clip }
.tracks { --gutter: 4.75rem; position: relative; margin-left: var(--gutter); font-size: 0.75rem; user-select: none }
.track { position: relative }
.plot { position: absolute; inset: 0; width: 100%; height: 100%; pointer-events: none }
.plot :is(line, polyline) { fill: none; stroke-linecap: round; stroke-linejoin: round; vector-effect: non-scaling-stroke }
.rule { stroke: var(--line) }

.ruler { height: 2rem; color: var(--muted-foreground) }
.ruler span { position: absolute; translate: -50% 0 }

.chart { height: clamp(13rem, 100vh - 43rem, 28rem); cursor: col-resize; touch-action: pan-y }
.curve { stroke: var(--batch); stroke-width: 1.75 }
.curve.followed { stroke-width: 3 }
.bean-colors { opacity: 0.3 }
.drum { stroke: var(--muted-foreground); stroke-dasharray: 6 5; opacity: 0.7 }
.rise { stroke: var(--muted-foreground); stroke-width: 1.75; stroke-dasharray: 0.1 4 }
.stall { stroke: var(--warning-mark); stroke-width: 13; opacity: 0.5 }

.scale { position: absolute; right: calc(100% + 0.6rem); translate: 0 50%; color: var(--muted-foreground); white-space: nowrap }
.scale.right { right: 0; translate: none }
.guide { position: absolute; inset-inline: 0; padding-left: 0.4rem; border-bottom: 1px dashed color-mix(in srgb, var(--primary-text) 45%, transparent); color: var(--primary-text); line-height: 1.4 }
.guide span { background: var(--panel) }

.mark { position: absolute; z-index: 1; translate: -50% 50%; pointer-events: none }
.crack { width: 9px; height: 9px; rotate: 45deg; border: 2px solid var(--batch); background: var(--panel) }
.rider { width: 14px; height: 14px; border: 2px solid var(--batch); border-radius: 50% }
.firing::after { content: attr(data-step); display: block; min-width: 1.15rem; border-radius: 0.6rem; background: var(--batch); color: var(--panel); font-weight: 600; line-height: 1.15rem; text-align: center }

/* The playhead, and the controls that move it. */

.transport { --gap: 0.5rem; margin-bottom: 0.6rem }
.transport select { width: auto }
.play { min-width: 5.75rem }
.now { min-width: 3.4rem; font-size: 1.35rem; font-weight: 600; text-align: center }

.playhead { position: absolute; top: 1.6rem; bottom: 0; border-left: 2px solid var(--primary); translate: -1px 0; pointer-events: none }
.future { position: absolute; inset: 0; background: var(--panel); opacity: 0.35 }

.ruler input { position: absolute; inset: 0 -7px; width: calc(100% + 14px); max-width: none; height: 100%; min-height: 0; margin: 0; padding: 0; appearance: none; background: none; cursor: col-resize }
.ruler input::-webkit-slider-runnable-track { height: 14px; margin-top: 1.1rem; background: none }
.ruler input::-moz-range-track { background: none }
.ruler input::-webkit-slider-thumb { width: 14px; height: 14px; margin: 0; border: 0; border-radius: 3px 3px 50% 50%; appearance: none; background: var(--primary); box-shadow: none }
.ruler input::-moz-range-thumb { width: 14px; height: 14px; border: 0; border-radius: 3px 3px 50% 50%; background: var(--primary); translate: 0 0.55rem }

.legend { --gap: 0.25rem 1rem; margin-block: 0; padding: 0; color: var(--muted-foreground); font-size: 0.8rem; list-style: none }
.legend li { display: flex; align-items: center; gap: 0.4rem; margin: 0 }
.legend li::before { content: ""; width: 1.1rem }
.legend .key-crack::before { width: 9px; height: 9px; rotate: 45deg; border: 2px solid }
.key-stall::before { height: 9px; border-radius: 5px; background: var(--warning-mark); opacity: 0.6 }
.key-drum::before { border-top: 1px dashed }
.key-rise::before { border-top: 2px dotted }

@media (width < 40rem) {
  .tracks { --gutter: 3.5rem; margin-right: 0.7rem }

  /* The curves end short of the right edge, so the guides' labels go there, and into the margin. */
  .guide span { position: absolute; left: calc(100% - 0.7rem); bottom: 0; width: min-content; padding-left: 0.1rem; translate: 0 50%; line-height: 1 }
  .ruler span:nth-child(even), .scale.right { display: none }
  .legend { margin-inline: 0 }
}
