.sanctions { --across: 3 }

/* The seventh tile would otherwise be alone in a corner. */
.sanctions label:last-child { grid-column: 1 / -1 }

.sanctions label { padding-inline: 0 }

.standing { display: grid; gap: 8px; margin-block: -8px }

.standing p { margin: 0 }
