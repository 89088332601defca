.walks { display: grid; grid-template-columns: minmax(0, 1fr); gap: 0.8rem }
.walks > li:not(.card) { padding-inline: calc(0.85rem + 1px) }

.card .step { background: var(--primary); color: var(--primary-foreground) }

.outcomes { display: flex; flex-wrap: wrap; gap: 0.4rem }
.outcomes button { flex: 1 1 40%; white-space: normal }
