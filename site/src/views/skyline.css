.skyline { position: absolute; z-index: -1; inset: 0; width: 100%; height: 100%; }

.star { fill: #dbe6ff; opacity: 0.6; }
.flash { fill: var(--ring-light); opacity: 0.16; }
.mountain { fill: #171d3f; }
.telescope { fill: none; stroke: #c9654a; stroke-width: 1.5; stroke-linejoin: round; }
.dish { fill: #7fd0f5; }

/* On a narrower screen, the telescopes would stand behind the title. */
@media (width < 72rem) {
  .skyline { display: none; }
}
