@import "stet/look";

@palette { color: #3d8fd9; gray: cool }

:root {
  --font-size: 15px;
  --spacing: 4.5px;
  --radius: 10px;
  --lamp: #ffc93c;
  --go: #3ddc84;
  --stop: #d92d3a;
  --night: #050911;
  --background: light-dark(white, #0b1320);
  --card: light-dark(white, #142033);
  --popover: light-dark(white, #17253a);
  --secondary: light-dark(#eef1f5, #203048);
  --muted: light-dark(#eef1f5, #1d2b41);
  --accent: light-dark(#eef1f5, #253650);
  --muted-foreground: light-dark(#505b6b, #aab8cc);
  --input: light-dark(#6f7b8b, #8493a9);
  --border: light-dark(#d5dae1, #27374f);
}

:root:has(:modal) { overflow: hidden }

/* Whatever belongs to a team takes its colour from --team. */
.home { --team: #5cc0ff; --team-on-ice: #0b69b7 }
.visitor { --team: #ff9d5c; --team-on-ice: #c9500a }

body { font-variant-numeric: tabular-nums }

/* Quick taps on a tablet shouldn't zoom the page. */
button { touch-action: manipulation }

.panel {
  background: var(--card);
  border: 1px solid var(--border);
  border-radius: 16px;
  padding: clamp(10px, 1.5vw, 16px);
}

.caption {
  margin: 0;
  color: var(--muted-foreground);
  font-size: 0.75rem;
  font-weight: 700;
  letter-spacing: 0.1em;
  text-transform: uppercase;
}

@media print {
  :root { --font-size: 12px }
  .screen-only { display: none !important }
}

/* Forms in dialogs. */
dialog.form-dialog { width: min(36rem, 100vw - 1rem); max-width: none; scroll-padding-top: 5rem }

.form-dialog header { display: flex; flex-wrap: wrap; align-items: center; justify-content: space-between; gap: 8px }

.form-dialog h2 { margin: 0 }

.fields { display: grid; grid-template-columns: repeat(3, minmax(0, 1fr)); align-items: start; gap: 12px }

.fields .double { grid-column: span 2 }

/* Radio buttons as tiles, which are large enough for cold fingers. */
fieldset.tiles { display: grid; grid-template-columns: repeat(var(--across, 2), minmax(0, 1fr)); gap: 8px }

.tiles label {
  --tile: var(--team, var(--primary-text));
  position: relative;
  display: flex;
  flex-direction: column;
  align-items: center;
  justify-content: center;
  gap: 0;
  min-height: 3rem;
  margin: 0;
  padding: 6px;
  border: 1px solid var(--input);
  border-radius: 10px;
  font-weight: 600;
  text-align: center;
  overflow-wrap: anywhere;
}

.tiles input { position: absolute; inset: 0; width: 100%; height: 100%; margin: 0; opacity: 0; cursor: pointer }

.tiles label:has(:checked) {
  border-color: var(--tile);
  background: color-mix(in srgb, var(--tile) 20%, transparent);
  box-shadow: inset 0 0 0 1px var(--tile);
}

.tiles label:has(:focus-visible) { outline: 2px solid var(--foreground); outline-offset: 2px }

/* The Penalty form is the longest. If it has to scroll, its buttons and any refusal stay in sight. */
dialog.form-dialog:has(.sanctions) { --edge: calc(6 * var(--spacing)); padding: var(--edge) var(--edge) 0; scroll-padding-bottom: 10rem }

.form-dialog:has(.sanctions) footer { margin-bottom: 0; padding-bottom: var(--edge); background: var(--popover) }

.form-dialog footer .alert { flex: 100%; margin: 0 }

@media (min-height: 30rem) {
  .form-dialog:has(.sanctions) footer { position: sticky; bottom: 0 }
}

/* On a small screen it's packed closer, so that it seldom does. */
@media (max-width: 30rem), (max-height: 56rem) {
  dialog.form-dialog:has(.sanctions) { --edge: 12px; max-height: calc(100dvh - 1rem) }

  .form-dialog:has(.sanctions) form { gap: 8px }

  .form-dialog:has(.sanctions) .alert { padding: 5px 10px }

  .form-dialog:has(.sanctions) footer { padding-top: 8px }

  .form-dialog:has(.sanctions) footer button { flex: auto; padding-inline: 6px }
}
