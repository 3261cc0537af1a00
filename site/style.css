@import "stet/look";

@palette { color: #3d8fd9; gray: cool }

:root {
  --radius: 12px;
  --lamp: #ffc93c;
  --go: #3ddc84;
  --stop: #d92d3a;
  --night: #070b12;
}

:root:has(:modal) { overflow: hidden }

/* Whatever belongs to a team takes its colour from --team. */
.home { --team: #5cc0ff; --team-on-ice: #0b69b7 }
.visitor { --team: #ff9d5c; --team-on-ice: #c9500a }

body { font-variant-numeric: tabular-nums }

/* Quick taps on a tablet shouldn't zoom the page. */
button { touch-action: manipulation }

.panel {
  background: var(--card);
  border: 1px solid var(--border);
  border-radius: 16px;
  padding: clamp(10px, 1.5vw, 16px);
}

.caption {
  margin: 0;
  color: var(--muted-foreground);
  font-size: 0.75rem;
  font-weight: 700;
  letter-spacing: 0.1em;
  text-transform: uppercase;
}

@media print {
  .screen-only { display: none !important }
}
