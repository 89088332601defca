.mover { --portrait-size: 2rem; gap: 0.4rem; width: 100%; min-height: 2.5rem; line-height: 1.2 }
.mover b { font-size: 0.9rem }
.verb { display: block; color: var(--primary-text); font-size: 0.8rem }
.mover:hover .verb { text-decoration: underline }

.destination {
  display: grid;
  max-width: 16rem;
  padding-block: 0.3rem;
  overflow-wrap: anywhere;
  white-space: normal;
}

.destination small { color: var(--muted-foreground) }
.faded { color: var(--muted-foreground) }
.faded small { color: var(--destructive) }
