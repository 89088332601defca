.page {
  display: grid;
  grid-template: auto minmax(0, 1fr) / minmax(0, 1fr);
  height: 100dvh;
  min-height: 36rem;
}

.page > header {
  display: flex;
  align-items: center;
  gap: 0.5rem;
  padding: 0.6rem 1.25rem;
  border-bottom: 1px solid var(--border);
}

h1 {
  display: flex;
  flex: 1;
  align-items: center;
  gap: 0.5rem;
  margin: 0;
  font-size: 1.45rem;
  white-space: nowrap;
}

h1 :global(svg) { color: var(--primary-text) }

main {
  display: grid;
  grid-template: "stage notice" auto "stage side" minmax(0, 1fr) / minmax(0, 1fr) clamp(23rem, 32vw, 28rem);
}

.stage { grid-area: stage }
.notice { grid-area: notice; max-height: 50dvh; overflow-y: auto }
.notice > :global(*) { margin: 0.75rem 1.25rem }
aside { display: flex; flex-direction: column; grid-area: side }
.notice, aside { border-left: 1px solid var(--border) }

main:has(> .empty-book) { grid-template: "notice" auto "stage" minmax(0, 1fr) / minmax(0, 1fr) }
main:has(> .empty-book) .notice { justify-self: center; width: min(100%, 44rem); border: 0 }

.empty-book {
  grid-area: stage;
  place-self: safe center;
  width: min(100%, 44rem);
  margin-inline: auto;
  padding: 1.5rem;
}

.modes { flex: none; gap: 0; margin: 0; padding: 0.25rem 1.25rem 0 }
.modes :global([role="tab"]) { flex: auto; justify-content: center; padding-inline: 0.25rem }

.panel {
  position: relative;
  display: grid;
  flex: 1;
  grid-template-columns: minmax(0, 1fr);
  align-content: start;
  gap: 1.5rem;
  padding: 1.1rem 1.25rem 2rem;
  overflow-y: auto;
}

/* The strip along the bottom of the frame keeps the dogs clear of its zoom buttons. */
.stage { --button-strip: 3.25rem; display: flex; flex-direction: column; background: var(--paper) }
.hint { margin: 0; padding: 0.7rem 1.25rem; color: var(--muted-foreground); text-align: center }
.frame { flex: 1; container: web / size }

.stage > footer {
  position: relative;
  display: flex;
  align-items: center;
  gap: 0.5rem 1.25rem;
  width: fit-content;
  max-width: calc(100% - 9.5rem);
  min-height: 3rem;
  margin-top: -3rem;
  padding: 0.5rem 1.25rem;
  border-top-right-radius: var(--radius);
  background: var(--paper);
}

@media (width < 56rem) {
  .page { display: block; height: auto }
  main { display: flex; flex-direction: column }
  .notice { border: 0 }
  .page > header { flex-wrap: wrap }
  .page > header, .stage > footer { padding-inline: 0.75rem }
  h1 { font-size: 1.15rem }
  .frame { flex: none; height: 36rem }
  .hint { padding-block: 0.5rem; font-size: 0.8rem }

  .stage > footer {
    flex-direction: column;
    align-items: start;
    gap: 1rem;
    max-width: none;
    background: none;
    pointer-events: none;
  }

  .stage > footer button { pointer-events: auto }

  /* A round is read in the street, so its walks come before the web. */
  .stage.last { order: 1 }

  /* The tabs stay in view, whether the web or the panel is on the screen. */
  aside { display: contents }

  .modes {
    position: sticky;
    inset-block: 0;
    z-index: 2;
    padding-inline: 0.5rem;
    border-top: 1px solid var(--border);
    background: var(--background);
  }

  .modes :global([role="tab"]) { font-size: 0.875rem }

  /* A warning about unsaved changes takes the tabs' place at the top of a scrolled page. */
  main:has(:global(.unsaved)) .notice { position: sticky; top: 0; z-index: 3; background: var(--background) }
  main:has(:global(.unsaved)) .modes { top: auto }
}
