.alert p { margin: 0 }
.unreadable { padding-top: 0.7rem; border-top: 1px solid var(--border) }

/* An excerpt is cut short, so that it doesn't widen the popover. */
.unreadable small {
  display: block;
  contain: inline-size;
  overflow: hidden;
  text-overflow: ellipsis;
  white-space: nowrap;
}
