.limit { margin-bottom: 0.8rem }
.limit input { flex: none; width: 4rem; text-align: center }

li { border-top: 1px solid var(--border) }
li label { display: flex; align-items: center; gap: 0.6rem; margin: 0; padding-block: 0.5rem }
li input { margin: 0 }
.away :global(.portrait) { opacity: 0.4; filter: grayscale(0.8) }
