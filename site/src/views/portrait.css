.portrait {
  display: block;
  flex: none;
  width: var(--portrait-size, 2.25rem);
  height: var(--portrait-size, 2.25rem);
  max-width: none;
  border-radius: 50%;
  background: var(--backdrop);
}

.fur { fill: var(--fur) }
.shade, .ear { fill: var(--fur-shade) }
.muzzle { fill: var(--fur-light) }
.white { fill: #fffaf2 }
.pink { fill: #ee9c9c }
.nose { fill: #241c1c }
.eye { fill: #241c1c; stroke: var(--fur-light); stroke-width: 1 }
.mouth { fill: none; stroke: #241c1c; stroke-width: 1.6; stroke-linecap: round }
.collar { fill: none; stroke: var(--collar); stroke-width: 6 }
.spots { stroke: #38333a; stroke-width: 5; stroke-linecap: round }

[data-marking="spots"] .ear { fill: #38333a }
[data-marking="mask"] .muzzle { fill: #594641 }

:is([data-marking="blaze"], [data-marking="light_face"], [data-marking="beard"]) .muzzle {
  fill: #fffaf2;
}
