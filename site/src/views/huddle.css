.huddle {
  --portrait-size: 2rem;
  display: grid;
  flex: none;
  grid-template-columns: repeat(3, 1.25rem) 2rem;
}

.huddle > span { width: 2rem; border-radius: 50%; box-shadow: 0 0 0 2px var(--background) }

.nameplate { --portrait-size: 1.6rem; display: inline-flex; align-items: center; gap: 0.45rem }
