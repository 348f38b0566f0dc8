.rest { display: grid; gap: 0.4rem; }
button { min-height: 2.75rem; }
p { margin: 0; color: var(--muted-foreground); font-size: 0.85rem; text-align: center; }
