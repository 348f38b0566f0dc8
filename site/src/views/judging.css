.judging { display: grid; grid-template-columns: 1fr 1fr; gap: 0.9rem 1.25rem; }
.envelope { min-height: 12.25rem; }

.verdicts { grid-column: 1 / -1; display: grid; grid-template-columns: 1fr 1fr calc(50% - 0.625rem); gap: 0.6rem; outline: none; }
.verdicts button { min-height: 2.75rem; font-size: 1rem; font-weight: 600; }

.reject { --tone: var(--gap-color); }
.accept { --tone: var(--good); margin-inline-end: 0.65rem; }
.reject, .accept { border-color: color-mix(in srgb, var(--tone) 60%, transparent); background: color-mix(in srgb, var(--tone) 14%, transparent); color: var(--tone); }
:is(.reject, .accept):enabled:hover { background: color-mix(in srgb, var(--tone) 26%, transparent); }

.hint :global(kbd) { border-color: currentColor; background: none; color: inherit; box-shadow: none; opacity: 0.85; }

@media (hover: none) {
  .hint { display: none; }
}
