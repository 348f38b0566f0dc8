/* The dashed frame sets it apart from the real chart. */
.trial { display: flex; flex-direction: column; gap: 0.6rem; min-height: 30rem; padding: 0.75rem 1rem; border: 1px dashed var(--sand); border-radius: 0.7rem; break-inside: avoid; }
.badge { vertical-align: middle; font-family: var(--font-sans); }

.counts { display: grid; grid-template-columns: repeat(auto-fit, minmax(8rem, 1fr)); gap: 0.5rem; margin: 0; }
.counts div { display: grid; align-content: space-between; padding: 0.35rem 0.7rem; border-radius: 0.6rem; background: var(--muted); }
.counts dt { color: var(--muted-foreground); font-size: 0.8rem; font-weight: 400; }
.counts dd { margin: 0; font-size: 1.1rem; font-weight: 600; }

/* Ten nights need all of a phone's width. */
@media (width < 36rem) {
  .trial { padding-inline: 0; border-inline: 0; border-radius: 0; }
}
