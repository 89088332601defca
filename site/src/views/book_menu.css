.stack :global(button) { justify-content: start; width: 100% }

/* On a phone it moves up beside the title, to leave room for the search. */
@media (width < 40rem) {
  .opener { position: absolute; top: 0; right: 0.75rem }
}
