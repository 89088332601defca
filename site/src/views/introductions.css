header.line { flex-wrap: wrap }
header.line > h2 { flex-basis: auto }

.routes { display: grid; gap: 0.15rem }
.routes button { padding: 0.3rem 0.5rem; border-radius: var(--radius); text-align: start }
.routes button:hover { background: var(--secondary) }

.routes button[aria-pressed="true"] {
  background: var(--selected);
  box-shadow: inset 0 0 0 1.5px var(--primary-text);
}
