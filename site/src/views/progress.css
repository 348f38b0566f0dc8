.progress { display: flex; flex-direction: column; gap: 0.5rem; height: 100%; }

header { display: flex; gap: 0.5rem 1rem; justify-content: space-between; align-items: start; }

.goal { margin: 0; color: var(--muted-foreground); font-size: 0.8rem; text-align: end; white-space: nowrap; }
.goal b { display: block; color: var(--foreground); font-size: 1rem; }

.reason b { color: var(--good); }
