h3 { color: var(--foreground); font-size: 0.95rem; font-weight: 600; }
p { margin: 0; color: var(--muted-foreground); font-size: 0.85rem; }

.examples { display: grid; grid-template-columns: repeat(6, 1fr); gap: 1.25rem; margin: 0; padding: 0; list-style: none; }
.examples li { display: grid; gap: 0.35rem; align-content: start; justify-items: center; margin: 0; text-align: center; break-inside: avoid; }

.background { display: grid; grid-template-columns: repeat(auto-fit, minmax(15rem, 1fr)); gap: 1rem 2rem; margin-top: 1.5rem; padding-top: 1.25rem; border-top: 1px solid var(--border); }
.background h3 { margin-bottom: 0.25rem; }

@media (width < 62rem) {
  .examples { grid-template-columns: repeat(3, 1fr); }
}

@media (width < 36rem) {
  .examples { grid-template-columns: repeat(2, 1fr); }
}
