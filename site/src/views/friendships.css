.profile { --portrait-size: 4rem; --gap: 0.45rem }
.note { font: italic 1.1rem/1.35 var(--font-heading); overflow-wrap: anywhere }
.calms { color: var(--careful) }

.key {
  display: flex;
  flex-wrap: wrap;
  justify-content: space-between;
  gap: 0.25rem;
  margin-bottom: -1rem;
  font-size: 0.75rem;
}

.key span { display: flex; align-items: center; gap: 0.25rem }

.bonds li { padding-block: 0.4rem; border-top: 1px solid var(--border) }
.bonds li[data-strand="strangers"] { --strand: var(--muted-foreground) }
.bonds .grow small { color: var(--strand) }

.choices { display: flex; border-radius: var(--radius); background: var(--secondary) }
.choices > .icon { color: var(--muted-foreground) }
.choices > .chosen { background: var(--strand); color: var(--background) }
[data-strand="strangers"] .choices > .chosen { background: var(--accent); color: var(--foreground) }
.question { display: block; padding: 0.3rem 0.6rem }
