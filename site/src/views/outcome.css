.outcome { display: grid; gap: 0.2rem; height: 100%; padding: 0.75rem 1rem; border-radius: 0.7rem; font-size: 0.875rem; line-height: 1.4; }
p { margin: 0; }

.sealed { place-content: center; justify-items: center; gap: 0.4rem; border: 1px dashed #3a4573; color: var(--muted-foreground); text-align: center; }
.sealed :global(svg) { width: 1.6rem; height: 1.6rem; color: var(--sand); }
.sealed h3 { color: var(--foreground); }

.revealed { align-content: start; background: var(--muted); animation: unseal 250ms ease-out; }
.reading { color: var(--sand); font-size: 1.9rem; line-height: 1.15; font-variant-numeric: tabular-nums; }
.rejected .reading { color: var(--muted-foreground); }
.revealed small { margin-top: -0.25rem; color: var(--muted-foreground); }

.cause { margin-top: 0.3rem; padding-top: 0.5rem; border-top: 1px solid #2c3660; color: var(--muted-foreground); }
.cause b { color: var(--good); }
.cause.mistaken b { color: var(--gap-color); }

@keyframes unseal { from { opacity: 0; transform: perspective(40rem) rotateX(-35deg); } }

@media (prefers-reduced-motion: reduce) {
  .revealed { animation: none; }
}
