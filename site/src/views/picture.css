/* The circle of a ring that the camera cuts off may run a little outside the picture. */
.picture { display: block; width: 100%; overflow: visible; pointer-events: none; }

.honeycomb { fill: hsl(232 42% 18%); }

/* A shade runs from 0 to 15, and takes a pixel from the camera's own color up to white. */
.light {
  fill: hsl(calc(232 - var(--shade) * 3.6) calc(42% + var(--shade) * 5%) calc(18% + var(--shade) * 4.9%));
  transition: fill 250ms, opacity 250ms;
}

.cleaned .noise, .fitted .noise { opacity: 0; }
.fitted .stray { fill: hsl(calc(12 + var(--shade) * 2.4) 92% calc(20% + var(--shade) * 4.2%)); }

.dead { fill: var(--dead); }
.crosses { fill: none; stroke: var(--missing); stroke-width: 0.09; stroke-linecap: round; }

.fit { opacity: 0; transition: opacity 250ms; }
.fitted .fit { opacity: 1; }
.center { fill: white; }
.sector { fill: none; stroke: white; stroke-width: 0.1; }
.sector.gap { stroke: var(--gap-color); stroke-width: 0.24; }
.sector.missing { stroke-dasharray: 0.14 0.2; }

@media (prefers-reduced-motion: reduce) {
  .light, .fit { transition: none; }
}
