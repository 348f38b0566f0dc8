.measures { display: grid; grid-template-columns: 1fr 1fr; gap: 0.75rem 1.25rem; align-content: space-between; }

.gauge { --tone: var(--good); display: grid; gap: 0.15rem; align-content: start; }
.gauge.poor { --tone: var(--gap-color); }
.gauge.question-mark { --tone: var(--sand); }
.gauge strong { color: var(--tone); font-size: 1.9rem; line-height: 1.15; font-variant-numeric: tabular-nums; }
.gauge strong :global(svg) { width: 1.1rem; height: 1.1rem; margin-inline-start: 0.4rem; vertical-align: baseline; }

.track { position: relative; height: 6px; margin-block: 0.2rem; border-radius: 3px; background: var(--border); }
.zone { position: absolute; height: 100%; border-radius: 3px; background: color-mix(in srgb, var(--good) 55%, transparent); }
.needle { position: absolute; top: -4px; width: 3px; height: 14px; border-radius: 2px; background: var(--tone); translate: -50%; transition: left 300ms; }

small { color: var(--muted-foreground); font-size: 0.75rem; }

.profile { grid-column: 1 / -1; }
.caption { display: flex; flex-wrap: wrap; gap: 0 0.5rem; justify-content: space-between; align-items: baseline; }
.tallest { margin: 0; color: var(--muted-foreground); font-size: 0.85rem; line-height: 1; white-space: nowrap; }
.tallest b { color: var(--foreground); font-size: 1.05rem; font-variant-numeric: tabular-nums; }
.bars { display: flex; gap: 2px; align-items: end; height: 4rem; margin-top: 0.25rem; border-bottom: 1px solid var(--border); }
.bar { flex: 1; border-radius: 2px 2px 0 0; transition: height 300ms; }
.bar.lit { height: clamp(2px, var(--strength) * 36%, 100%); background: var(--ring-light); }
.bar.gap { height: 3px; background: var(--gap-color); }

/* A missing sector is an empty outline of the usual height, so that it doesn't read as a dip. */
.bar.missing { height: 36%; border: 1px dashed var(--dashes); border-bottom: 0; }

.hours { display: flex; justify-content: space-between; }

@media print, (forced-colors: active) {
  .zone { background: color-mix(in srgb, var(--good) 80%, transparent); }
}

/* High contrast would take away these marks' backgrounds. */
@media (forced-colors: active) {
  .bar.lit, .bar.gap, .zone, .needle { forced-color-adjust: none; }
  .track { outline: 1px solid CanvasText; }
}
