.members { --portrait-size: 1.75rem; display: flex; flex-wrap: wrap; gap: 0.4rem }

.members li {
  gap: 0.35rem;
  padding: 0.15rem;
  border-radius: 2rem;
  background: var(--selected);
  font-weight: 600;
}

.members li.flagged { background: var(--destructive-soft); color: var(--destructive) }
.members button { margin-left: -0.25rem; border-radius: 50% }
