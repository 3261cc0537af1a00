.sanctions { --across: 3 }

/* The seventh tile would otherwise be alone in a corner. */
.sanctions label:last-child { grid-column: 1 / -1 }
