@import "stet/look";

/* The blue of Cherenkov light. */
@palette { color: #3fb4f5; gray: cool }

:root {
  --radius: 0.6rem;
  --font-heading: "Iowan Old Style", "Palatino Linotype", Palatino, Georgia, "Liberation Serif", serif;

  --ring-light: #55c8f7;
  --stray-light: #f8a23f;
  --gap-color: #ff5d7d;
  --dead: #3b3f4c;
  --missing: #b3b8c6;
  --good: #5fe0ae;
  --sand: #ecc98f;
  --dashes: var(--missing);
  --truth: white;

  /* Marks and bars are backgrounds, which a printer would otherwise leave out. */
  print-color-adjust: exact;
}

/* On a screen the page is always a night sky, whatever the device prefers. */
@media screen {
  :root:has(.dark) {
    --background: #070a18;
    --card: #0d1226;
    --popover: #141b36;
    --muted: #182040;
    --secondary: #1b2347;
    --accent: #252f5c;
    --border: #232b4d;
    --muted-foreground: #a3aed0;
  }
}

/* Paper and light high contrast are white, so they take darker colors. */
@media print, (forced-colors: active) and (prefers-color-scheme: light) {
  :root {
    --ring-light: #0a6fa8;
    --stray-light: #c2610a;
    --gap-color: #d61f52;
    --good: #087a50;
    --sand: #8f5c00;
    --dashes: #4a4f5e;
    --truth: black;
  }
}

.page { max-width: 84rem; margin-inline: auto; padding: 0 1.25rem 2rem; }

main { display: grid; grid-template-columns: minmax(0, 1fr); gap: 1rem; }

.panel { min-width: 0; padding: 1rem 1.25rem; border: 1px solid var(--border); border-radius: 0.9rem; background: var(--card); }

.unsaved { flex-wrap: wrap; align-items: center; margin: 0; }

h2 { font-family: var(--font-heading); font-size: 1.35rem; }
:where(.panel) h2 { margin: 0; }
h3 { margin: 0; color: var(--muted-foreground); font-size: 0.85rem; font-weight: 500; }
hgroup p { margin: 0; color: var(--muted-foreground); font-size: 0.875rem; }

/* The key under a picture or a chart. */
.key { display: flex; flex-wrap: wrap; justify-content: center; gap: 0.2rem 1rem; margin: 0; padding: 0; list-style: none; color: var(--muted-foreground); font-size: 0.8rem; }
.key li { display: flex; align-items: center; gap: 0.35rem; margin: 0; }

.workbench { display: grid; grid-template-columns: minmax(0, 5fr) minmax(0, 6fr); grid-template-rows: auto 1fr; gap: 1rem; }
.workbench > .panel { break-inside: avoid; }
.workbench > .camera { grid-row: span 2; }
.workbench.over { grid-template-rows: auto; }

.shelf { padding-top: 0.4rem; }
.shelf [role=tabpanel] { padding-top: 0.75rem; }

@media print {
  :root:has(.dark) { --background: white; }
  .page { padding: 0; }
}

@media (width < 62rem) {
  .workbench { grid-template-columns: minmax(0, 1fr); grid-template-rows: none; }
  .workbench > .camera { grid-row: auto; }
}

@media (width < 36rem) {
  .page { padding-inline: 0.6rem; }
  .panel { padding: 0.75rem; }
  main, .workbench { gap: 0.6rem; }
  h2 { font-size: 1.15rem; }
}
