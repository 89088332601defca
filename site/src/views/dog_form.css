form.stack { --gap: 1rem }
header { --portrait-size: 4.5rem }
fieldset { --portrait-size: 2.9rem; display: flex; flex-flow: row wrap; gap: 0.45rem }

/* The radio button lies unseen over its portrait. */
.swatch { position: relative; display: block; padding: 0; border-radius: 50% }

.swatch input {
  position: absolute;
  inset: 0;
  width: 100%;
  height: 100%;
  margin: 0;
  opacity: 0;
  cursor: pointer;
}

.swatch:has(:checked) { box-shadow: 0 0 0 2px var(--popover), 0 0 0 4px var(--primary-text) }
.swatch:has(:focus-visible) { outline: 2px solid var(--foreground); outline-offset: 4px }
