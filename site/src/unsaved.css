/* It stays in sight, since a change can be made from far down the page. */
.unsaved {
  position: sticky;
  top: 0;
  z-index: 5;
  margin: 0;
  padding-inline: var(--margin);
  border-bottom: 2px solid var(--destructive);
  border-radius: 0;
  background: color-mix(in oklab, var(--destructive) 15%, var(--paper));
}
