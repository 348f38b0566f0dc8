.viewer { display: grid; gap: 0.75rem; align-content: space-between; height: 100%; }

header { display: flex; flex-wrap: wrap; gap: 0.5rem; justify-content: space-between; align-items: start; }

.key li::before {
  content: "";
  width: 0.75rem;
  height: 0.85rem;
  clip-path: polygon(50% 0, 100% 25%, 100% 75%, 50% 100%, 0 75%, 0 25%);
}

.key .on-ring::before { background: var(--ring-light); }
.key .stray::before { background: var(--stray-light); }
.key .gap::before { background: var(--gap-color); height: 3px; clip-path: none; }
.key .dead::before { content: "×"; background: var(--dead); color: var(--missing); font-size: 0.75rem; line-height: 0.85rem; text-align: center; }

/* When the panels are stacked, the picture leaves room on the screen for its figures. */
@media (width < 62rem) {
  .viewer { gap: 0; }
  .frame { width: min(100%, 36svh); margin-inline: auto; }
}
