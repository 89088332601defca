.toolbar { gap: 0.35rem }
.toolbar :global(input) { width: 100% }

@media (width < 40rem) {
  .toolbar { width: 100% }
}
