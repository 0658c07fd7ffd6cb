/* The table of results, and the findings under it. */

.results { display: grid; grid-template-columns: minmax(0, 1fr); gap: 0.8rem }
.results tr, .results thead th { --row-background: var(--panel); background: var(--panel) }
.verdict { margin: 0; white-space: normal }
.batch-name { color: var(--batch) }
.swatch { display: inline-block; width: 1.6rem; height: 1rem; margin-inline: 0.5rem 2px; border-radius: 0.5rem; box-shadow: 0 0 0 1px var(--input); vertical-align: -0.15rem }

.findings { display: grid; grid-template-columns: repeat(auto-fit, minmax(16rem, 1fr)); gap: 1rem }
.findings section { display: grid; align-content: start; gap: 0.5rem }
.findings h3 { margin: 0; color: var(--batch); font-size: 1rem }

.finding { --tone: var(--warning); display: flex; gap: 0.6rem; padding: 0.65rem 0.75rem; border-radius: 8px; background: var(--warning-soft); font-size: 0.9rem }
.finding.clear { --tone: var(--success); background: var(--success-soft) }
.finding-unreached, .finding-burnt { --tone: var(--destructive); background: var(--destructive-soft) }
.finding > svg { flex: none; width: 1.1rem; height: 1.1rem; margin-top: 0.1rem; color: var(--tone) }
.finding h4 { margin: 0; color: var(--tone); font: inherit; font-weight: 600 }
.finding :is(p, ul, li) { margin-block: 0 }
.finding ul { padding-left: 1.1rem }
.finding button { margin-top: 0.25rem; font-size: inherit; text-align: start; white-space: normal }
