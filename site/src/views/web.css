.web {
  position: relative;
  width: 100cqw;
  height: var(--height);
  margin-bottom: var(--button-strip);
  --height: calc(100cqh - var(--button-strip));

  /* Everything in a knot is sized from the room that the layout leaves for one dog. */
  --cell-width: calc(100cqw / var(--columns));
  --cell: min(var(--cell-width) * 0.9, var(--height) / var(--rows), 7.5rem);

  /* Names hang below their portraits, so the bottom needs more of the margin than the top. */
  translate: 0 calc(var(--cell) * -0.15);
}

.knot {
  --portrait-size: calc(var(--cell) * 0.55);
  position: absolute;
  left: var(--x);
  top: var(--y);
  display: block;
  width: auto;
  min-height: 0;
  padding: 0;
  border-radius: 50%;
  translate: -50% -50%;
  cursor: pointer;
  transition: left var(--glide), top var(--glide);
}

.knot[aria-current="true"] { --portrait-size: calc(var(--cell) * 0.92) }
.knot:is(:hover, :focus-visible) { z-index: 1 }

.medal {
  position: relative;
  display: block;
  border-radius: 50%;
  background: var(--paper);
  box-shadow: 0 0 0 3px var(--paper);
  transition: scale 150ms, box-shadow 300ms;
}

.medal > :global(.portrait) {
  transition: width var(--glide), height var(--glide), opacity 300ms, filter 300ms;
}

.knot:hover .medal { scale: 1.07 }

.words {
  position: absolute;
  top: calc(100% + var(--cell) * 0.05);
  left: 50%;
  display: flex;
  flex-direction: column;
  align-items: center;
  width: max-content;
  max-width: calc(var(--cell-width) * 1.05);
  translate: -50%;
  font-size: min(var(--cell) * 0.14, 0.9rem);
  line-height: 1.15;
  text-align: center;
  white-space: normal;
}

.words > * {
  max-width: 100%;
  padding: 0 0.25em;
  overflow: hidden;

  /* A halo keeps the words clear of the threads behind them. */
  -webkit-text-stroke: 0.45em var(--paper);
  paint-order: stroke;
}

.words b { text-overflow: ellipsis; white-space: nowrap }
.knot[aria-current="true"] b { font: 700 1.45em/1.15 var(--font-heading) }

.words small {
  display: -webkit-box;
  -webkit-box-orient: vertical;
  -webkit-line-clamp: 2;
  color: var(--tone, var(--muted-foreground));
  font-size: 0.86em;
  font-weight: 400;
}

.pin {
  position: absolute;
  right: -0.2em;
  bottom: -0.1em;
  display: grid;
  place-items: center;
  width: 1.6em;
  height: 1.6em;
  border-radius: 50%;
  background: var(--tone);
  box-shadow: 0 0 0 2px var(--paper);
  color: var(--paper);
  font-size: calc(var(--cell) * 0.115);
  font-weight: 700;
  line-height: 1;
}

.pin :global(svg) { width: 1.05em; height: 1.05em; stroke-width: 3.25 }
[aria-current="true"] .pin { right: 0.2em; bottom: 0.2em; font-size: calc(var(--cell) * 0.14) }

[data-standing="welcome"] { --tone: var(--friendly) }
[data-standing="member"], [data-standing="planned"] { --tone: var(--primary-text) }
[data-standing="flagged"], [data-standing="quarreling"] { --tone: var(--hostile) }

:is([data-standing="member"], [data-standing="flagged"]) .medal {
  box-shadow: 0 0 0 2px var(--paper), 0 0 0 5px var(--tone);
}

/* Only the portrait fades, so that the reason stays easy to read. */
:is([data-standing="faded"], [data-standing="quarreling"]) :global(.portrait) {
  opacity: 0.4;
  filter: grayscale(0.8);
}

:is([data-standing="faded"], [data-standing="quarreling"]) b { color: var(--muted-foreground) }

/* In a tall frame the web is turned on its side, and threads.css does the same. */
@container web (aspect-ratio < 0.85) {
  .web {
    --cell-width: calc(100cqw / var(--rows));
    --cell: min(var(--cell-width) * 1.12, var(--height) / var(--columns), 7.5rem);
  }

  .words { font-size: min(var(--cell) * 0.16, 0.9rem) }
  .knot { left: var(--y); top: var(--x) }
}
