/* On a phone one label takes two lines, and the fields should still be level. */
.limits { align-items: end }
