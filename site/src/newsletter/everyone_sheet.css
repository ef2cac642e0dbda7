/* Here the ticket is above the table, which would jump about as the ticket changed. */
@media (width < 1040px) {
  .entry { pointer-events: none }
}
