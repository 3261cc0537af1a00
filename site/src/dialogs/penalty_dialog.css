.sanctions { --across: 3 }

/* The seventh tile would otherwise be alone in a corner. */
.sanctions label:last-child { grid-column: 1 / -1 }

.sanctions label { padding-inline: 0 }

.standing { display: grid; gap: 8px; margin-block: -8px }

.standing p { margin: 0 }

@media (max-width: 30rem), (max-height: 56rem) {
  .sanctions label { padding-block: 2px; line-height: 1.25 }

  .standing { gap: 4px; margin-block: 0 }

  .delayed { padding-block: 6px }
}
