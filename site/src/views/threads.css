.threads { position: absolute; inset: 0; width: 100%; height: 100% }

@container web (aspect-ratio < 0.85) {
  .threads path { transform: matrix(0, 1, 1, 0, 0, 0) }
}

path {
  fill: none;
  stroke: var(--strand);
  stroke-width: 1.25;
  stroke-linecap: round;
  vector-effect: non-scaling-stroke;
  opacity: 0.14;
  transition: d var(--glide), opacity 300ms;
}

.overview path { opacity: 0.5 }
.threads .lit { stroke-width: 2; opacity: 0.7 }
path.spoke, .threads .spoke, .overview .lit { stroke-width: 2.75; opacity: 1 }
.threads .flagged { stroke: var(--hostile); stroke-width: 2.75; opacity: 1 }

[data-strand="calmed"] { stroke-dasharray: 8 7 }
[data-strand="quarrel"] { stroke-dasharray: 2 4; stroke-linecap: butt; stroke-width: 2.5 }
path[data-strand="quarrel"]:is(.spoke, .lit, .flagged) { stroke-width: 7 }
[data-strand="lost"] { stroke-dasharray: 8 6 0 6 }
[data-strand="strangers"] { stroke-dasharray: 0 7 }

.legend {
  display: flex;
  flex-wrap: wrap;
  gap: 0.25rem 1.25rem;
  margin: 0;
  padding: 0;
  color: var(--muted-foreground);
  font-size: 0.8rem;
}

.legend li { display: flex; align-items: center; gap: 0.4rem; margin: 0 }
.legend svg { width: 28px; height: 6px }
