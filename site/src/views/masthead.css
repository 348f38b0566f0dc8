.masthead {
  position: relative;
  isolation: isolate;
  display: grid;
  grid-template-columns: 1fr auto;
  gap: 0.1rem 1rem;
  align-items: center;
  padding-block: 0.8rem;
}

h1 { margin: 0; font-size: clamp(1.45rem, 5vw, 2rem); line-height: 1.2; }
p { grid-area: 2 / 1; max-width: 36rem; margin: 0; color: var(--muted-foreground); font-size: 0.875rem; line-height: 1.4; }
button { grid-area: 1 / 2 / 3; }

@media (width < 36rem) {
  p { grid-column: 1 / -1; font-size: 0.8rem; }
  button { grid-row: 1; }
}
