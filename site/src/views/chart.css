/* Under the axis, each night has its figure and then its number. */
.chart { --footer: 3.7rem; container-type: inline-size; position: relative; flex: 1; min-height: 12.5rem; margin: 0.5rem 0 0 2.4rem; font-variant-numeric: tabular-nums; }

.grid { position: absolute; inset: 0 0 var(--footer); }
.tick { position: absolute; width: 100%; border-top: 1px solid var(--border); }
.tick span { position: absolute; right: calc(100% + 0.4rem); translate: 0 -50%; color: var(--muted-foreground); font-size: 0.72rem; }

.hint { position: absolute; top: calc((100% - var(--footer)) * 0.375); inset-inline: 12%; margin: 0; translate: 0 -50%; color: var(--muted-foreground); font-size: 0.85rem; text-align: center; }

.nights { position: absolute; inset: 0; display: grid; grid-auto-flow: column; grid-auto-columns: minmax(0, 1fr); margin: 0; padding: 0; list-style: none; }
.nights li { --tone: var(--sand); position: relative; margin: 0; border-radius: 0.4rem; }
.nights .settled { --tone: var(--good); }
.nights .favored { background: color-mix(in srgb, var(--ring-light) 11%, transparent); }

.marks { position: absolute; inset: 0 0 var(--footer); }
.marks > div { position: absolute; left: 50%; translate: -50% 50%; transition: bottom 400ms, top 400ms; }

.marks > .truth { width: 100%; border-top: 2px dashed var(--truth); opacity: 0.75; }
.marks > .mean { width: 0.65rem; height: 0.65rem; border-radius: 50%; background: var(--tone); }
.marks > .dot { left: 76%; width: 4px; height: 4px; border-radius: 50%; background: var(--ring-light); opacity: 0.8; }

/* A ring that's off the axis is an arrow at its end. */
.marks > .dot:is(.above, .below), .sample.off-axis { width: 8px; height: 7px; border-radius: 0; background: var(--ring-light); clip-path: polygon(50% 0, 100% 100%, 0 100%); }
.marks > .dot.below { rotate: 180deg; }

.marks > .error-bar { width: 0.9rem; translate: -50% 0; border-block: 1.5px solid var(--tone); background: linear-gradient(var(--tone) 0 0) center / 1.5px 100% no-repeat; }

.marks > .figure { top: calc(100% + 0.3rem); display: grid; justify-items: center; translate: -50% 0; font-size: 0.8rem; line-height: 1rem; white-space: nowrap; }
.figure b { color: var(--tone); }
.figure small { color: var(--muted-foreground); font-size: 0.68rem; }

.pips { display: flex; gap: 2px; align-items: center; height: 1rem; }
.pips i { width: 7px; height: 7px; border: 1px solid var(--muted-foreground); border-radius: 50%; }
.pips .filled { border-color: var(--ring-light); background: var(--ring-light); }

.night { position: absolute; bottom: 0.1rem; width: 100%; color: var(--muted-foreground); font-size: 0.72rem; text-align: center; }
.night::before { content: "Night "; }
.favored .night { color: var(--ring-light); font-weight: 700; }

.sample { width: 0.6rem; height: 0.6rem; border-radius: 50%; background: var(--sand); }
.sample.settled { background: var(--good); }
.sample.one-ring { width: 4px; height: 4px; background: var(--ring-light); }
.sample.real { width: 1.1rem; height: 0; border-top: 2px dashed var(--truth); border-radius: 0; background: none; }

@container (width < 31rem) {
  .night::before { content: none; }
}

@container (width < 24rem) {
  .marks > .figure { font-size: 0.7rem; }
  .figure small { font-size: 0.6rem; }
  .pips { gap: 1px; }
  .pips i { width: 6px; height: 6px; }
}

/* High contrast would take away these marks' backgrounds. It leaves the figures all one color, so
   an uncertain night has a shape of its own too. */
@media (forced-colors: active) {
  .mean, .dot, .error-bar, .pips .filled, .sample { forced-color-adjust: none; }
  .nights li:not(.settled) .mean, .sample.uncertain { border-radius: 0; rotate: 45deg; scale: 0.9; }

  /* At full strength, a gridline would swallow the marks that lie on it. */
  .tick { forced-color-adjust: none; border-color: color-mix(in srgb, CanvasText 35%, Canvas); }
  .tick span { color: CanvasText; }
}

@media (prefers-reduced-motion: reduce) {
  .marks > div { transition: none; }
}
