.days { display: flex; width: 100%; margin-bottom: -0.5rem }
.days button { flex: 1; min-width: 0; padding-inline: 0 }

.round > ol { --gap: 0.4rem }
.walk { --gap: 0.2rem; padding-top: 0.4rem; border-top: 1px solid var(--border) }
.dogs { display: flex; flex-wrap: wrap }
.dogs > li { min-width: 50%; max-width: 100%; padding-right: 0.25rem }
.relies { gap: 0.4rem; padding-left: 2.35rem; color: var(--careful); font-size: 0.875rem }
.set-aside p { margin: 0; overflow-wrap: anywhere }
.again { align-self: start }
.apart { margin-top: 0.5rem }

/* As the round grows, a scrolled page keeps the tick that was pressed in its place. */
.round { overflow-anchor: none }
