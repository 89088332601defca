.picker { display: flex; flex-wrap: wrap; gap: 0.4rem }

button {
  max-width: 100%;
  padding-left: 0.2rem;
  overflow: hidden;
  justify-content: start;
  border-radius: 2rem;
}

[aria-pressed="true"] { background: var(--selected); box-shadow: 0 0 0 1.5px var(--primary-text) }
