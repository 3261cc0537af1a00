.team { display: grid; grid-template-columns: minmax(0, 1fr); grid-template-rows: auto 1fr; gap: inherit }

.team.home { grid-area: home }

.team.visitor { grid-area: visitor }

.panel { container-type: inline-size; display: flex; flex-direction: column; gap: 10px }

.controls { justify-content: space-between; border-top: 4px solid var(--team) }

/* On a narrow screen the buttons go right under the clock, where nothing above them grows. */
@media (max-width: 56rem) {
  .team { display: contents }
  .home .controls { grid-area: home }
  .home .box { grid-area: home-box }
  .visitor .controls { grid-area: visitor }
  .visitor .box { grid-area: visitor-box }
}

header { display: flex; align-items: center; justify-content: space-between; gap: 8px; min-height: 3rem }

h2 { margin: 0; color: var(--team); font-size: clamp(1rem, 8cqw, 1.6rem); line-height: 1.15; overflow-wrap: anywhere }

h3.caption { color: var(--team); overflow-wrap: anywhere }

p { margin: 0 }

.score { display: flex; align-items: center; gap: 8px; padding: 8px 10px; border-radius: 10px; background: var(--night); font-size: clamp(1.5rem, 12cqw, 2.75rem) }

.buttons { display: grid; grid-template-columns: 1fr 1fr; gap: 8px }

.buttons button {
  min-height: 3.5rem;
  border: 1px solid color-mix(in srgb, var(--team) 70%, transparent);
  background: color-mix(in srgb, var(--team) 14%, transparent);
  font-size: 1.125rem;
  font-weight: 700;
}

.buttons button:hover { background: color-mix(in srgb, var(--team) 26%, transparent) }

.vacant {
  flex: 1;
  align-content: center;
  padding: 1rem 12%;
  border: 1px dashed var(--border);
  border-radius: 12px;
  color: var(--muted-foreground);
  text-align: center;
}

ul { display: grid; gap: 8px; margin: 0; padding: 0; list-style: none }

.occupant { --tone: var(--team); display: grid; grid-template-columns: minmax(0, 1fr); gap: 4px; padding: 10px 12px; border-radius: 12px; background: var(--night) }

.off-the-board { --tone: #c3cddc }

.waiting_for_a_clock, .following_another, .paused { --tone: #7f8ca0; outline: 1px dashed var(--tone); outline-offset: -1px }

.time_is_up { --tone: var(--lamp) }

.headline { display: flex; align-items: center; justify-content: space-between; gap: 6px; font-size: clamp(1.3rem, 10cqw, 2.1rem); line-height: 1.1 }

.who.sub { font-size: 0.65em }

.time-left { display: flex; color: var(--tone) }

.charges { display: flex; flex-wrap: wrap; gap: 0 12px; color: var(--muted-foreground) }

.charges button { display: inline-flex; flex-shrink: 1; max-width: 100%; align-items: center; gap: 6px; min-height: 1.75rem; text-align: start; white-space: normal; overflow-wrap: anywhere }

.charges button:hover { color: var(--foreground) }

.charges :global(svg) { flex: none; width: 0.85em; height: 0.85em }

.gauge { height: 4px; margin-block: 2px; border-radius: 2px; background: var(--border) }

.gauge div { height: 100%; border-radius: inherit; background: var(--tone) }

.remark { color: var(--lamp) }

.release { font-weight: 600 }

.offenders { gap: 4px }

.offenders li { display: flex; align-items: baseline; gap: 8px; padding: 4px 10px; border-inline-start: 3px solid var(--lamp); background: var(--night) }

.ejected li { border-color: var(--stop) }

.offenders strong { flex: none; font-size: 1.2em }

@container (max-width: 15rem) {
  .score .caption, .buttons :global(svg) { display: none }
  .buttons button { padding-inline: 0; font-size: 1rem }
  .occupant { padding: 8px; font-size: 0.85rem }
  .offenders li { padding-inline: 6px 4px; font-size: 0.85rem }
}
