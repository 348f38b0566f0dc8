.ending { display: grid; gap: 1.1rem; }
h2 { outline: none; }
p { margin: 0; }

.loss { display: grid; grid-template-columns: minmax(7rem, 2fr) 3fr; gap: 1.25rem; align-items: center; }
.loss strong { display: block; color: var(--sand); font-size: 2.6rem; line-height: 1.2; }
.shiny { fill: #a9e2fb; }
.dull { fill: #6b5236; }

.story { display: grid; gap: 0.6rem; margin: 0; padding: 0; list-style: none; color: var(--muted-foreground); }
.story li { margin: 0; padding-inline-start: 0.75rem; border-inline-start: 3px solid var(--sand); }
.story li:last-child { border-color: var(--ring-light); }
.story b { display: block; color: var(--foreground); }

.scores { display: grid; grid-template-columns: 1fr 1fr; gap: 0.6rem; margin: 0; }
.scores div { padding: 0.5rem 0.8rem; border-radius: 0.6rem; background: var(--muted); }
.scores dt { color: var(--muted-foreground); font-size: 0.8rem; font-weight: 400; }
.scores dd { margin: 0; font-size: 1.25rem; font-weight: 600; }

.judge { display: grid; gap: 0.35rem; }
.judge h3 { color: var(--foreground); font-weight: 600; }
.judge p { color: var(--muted-foreground); font-size: 0.85rem; }
.judge .scores { grid-template-columns: 1.25fr 1fr 1fr; }
.judge .scores div { display: grid; align-content: space-between; padding-inline: 0.6rem; }
.judge .scores dd { font-size: 1.1rem; white-space: nowrap; }
