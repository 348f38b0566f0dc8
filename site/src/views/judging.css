.judging { display: grid; grid-template-columns: 1fr 1fr; gap: 0.9rem 1.25rem; }
.figures { display: grid; }
.envelope { min-height: 12.75rem; }

.verdicts { grid-column: 1 / -1; display: grid; grid-template-columns: 1fr 1fr 50%; gap: 0.6rem; outline: none; }
.verdicts button { min-height: 2.75rem; font-size: 1rem; font-weight: 600; }

.reject { --tone: var(--gap-color); }
.accept { --tone: var(--good); }
#next { margin-inline-start: 0.625rem; }
.reject, .accept { border-color: color-mix(in srgb, var(--tone) 60%, transparent); background: color-mix(in srgb, var(--tone) 14%, transparent); color: var(--tone); }
:is(.reject, .accept):enabled:hover { background: color-mix(in srgb, var(--tone) 26%, transparent); }

.hint :global(kbd) { border-color: currentColor; background: none; color: inherit; box-shadow: none; opacity: 0.85; }

@media (hover: none) {
  .hint { display: none; }
}

@media (width < 76rem) {
  .verdicts button { gap: 0.3rem; padding-inline: 0.3rem; font-size: 0.9rem; }
}

/* The two columns are at their narrowest here, so the effect takes more lines. */
@media (62rem <= width < 76rem) {
  .envelope { min-height: 15.75rem; }
  .verdicts :global(svg) { display: none; }
}

/* On a phone, the buttons stay in reach for as long as the figures are on the screen. There's no
   room for the effect as well, so it takes the figures' place once they've done their job. */
@media (width < 36rem) {
  .judging { grid-template: auto 3.5rem auto / minmax(0, 1fr); gap: 0.25rem; }
  .figures { grid-area: 1 / 1; }
  .envelope { grid-area: 3 / 1; min-height: 0; }
  .judged .figures { visibility: hidden; }
  .judged .envelope { grid-area: 1 / 1; }

  .verdicts { position: sticky; bottom: 0; grid-area: 1 / 1 / 3; align-self: end; grid-template-columns: repeat(3, 1fr); padding-block: 0.4rem; background: var(--card); }
  #next { margin: 0; }
  .hint { display: none; }
}
