.tuning { display: grid; grid-template-columns: 19rem minmax(0, 1fr); gap: 1.25rem 2rem; align-items: start; }

.controls { display: grid; gap: 0.6rem; }
p { margin: 0; font-size: 0.85rem; }

.limit { display: grid; grid-template-columns: 1fr 5.5rem 1rem; gap: 0.5rem; align-items: center; }
.limit span { color: var(--muted-foreground); }

/* Its room is kept, so that a message can't move a button from under a click. */
.refusal { min-height: 2lh; color: var(--gap-color); }

@media (width < 62rem) {
  .tuning { grid-template-columns: minmax(0, 1fr); }
  .controls { max-width: 26rem; }
}
