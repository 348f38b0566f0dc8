.viewer { display: grid; gap: 0.75rem; align-content: space-between; height: 100%; }

header { display: flex; flex-wrap: wrap; gap: 0.125rem 0.5rem; justify-content: space-between; align-items: center; }

/* The ring's line has a row of its own, so that nothing moves when a verdict adds its photons. */
hgroup { display: contents; }
hgroup p { order: 1; flex-basis: 100%; }

/* The circle of a ring that's cut off at the top can reach the line, and passes behind its words. */
hgroup p { position: relative; text-shadow: 2px 0 1px var(--card), -2px 0 1px var(--card), 0 2px 1px var(--card), 0 -2px 1px var(--card); }

.key li::before {
  content: "";
  width: 0.75rem;
  height: 0.85rem;
  forced-color-adjust: none; /* The picture keeps its colors in high contrast, so its key does too. */
  clip-path: polygon(50% 0, 100% 25%, 100% 75%, 50% 100%, 0 75%, 0 25%);
}

.key .on-ring::before { background: var(--ring-light); }
.key .stray::before { background: var(--stray-light); }
.key .gap::before { background: var(--gap-color); height: 3px; clip-path: none; }
.key .dead::before { content: "×"; background: var(--dead); color: var(--missing); font-size: 0.75rem; line-height: 0.85rem; text-align: center; }

/* When the panels are stacked, the picture leaves room on the screen for its figures. */
@media (width < 62rem) {
  .viewer { gap: 0; }
  .frame { width: min(100%, 36svh - 0.5rem); margin-inline: auto; }
}

/* On a phone it takes smaller type to fit that row, and on the narrowest it has room to wrap. */
@media (width < 28rem) {
  hgroup p { font-size: 0.75rem; }
}

@media (width < 22.5rem) {
  hgroup p { min-height: 2lh; }
}
