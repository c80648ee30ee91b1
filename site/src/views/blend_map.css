.blend-map { width: 100%; max-width: 22rem; margin: 0 auto; }

svg { display: block; width: 100%; overflow: visible; cursor: pointer; touch-action: none; user-select: none; }

circle { fill: var(--loss); }
circle.stable { fill: var(--gain); opacity: 0.75; }
circle.marker { fill: none; stroke: var(--foreground); stroke-width: 4; filter: drop-shadow(0 0 2px var(--card)); }

text { fill: var(--foreground); font-size: 13px; font-weight: 600; text-anchor: middle; }

figcaption { display: flex; flex-wrap: wrap; justify-content: center; gap: 0.1rem 1rem; font-size: 0.8125rem; }

.swatch { --ink: var(--loss); border-radius: 50%; }
.swatch:not(.stable) { scale: 0.65; }
.swatch.stable { --ink: var(--gain); opacity: 0.75; }

.remedy { display: grid; justify-items: start; gap: 0.35rem; max-width: 15rem; }
