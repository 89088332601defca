.flags {
  display: grid;
  gap: 0.35rem;
  padding: 0.6rem 0.75rem;
  border-radius: var(--radius);
  background: var(--destructive-soft);
  color: var(--destructive);
}
