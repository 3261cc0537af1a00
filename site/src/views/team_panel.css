.team { container-type: inline-size; display: flex; flex-direction: column; gap: 12px; border-top: 4px solid var(--team) }

.team.home { grid-area: home }

.team.visitor { grid-area: visitor }

header { display: flex; align-items: center; justify-content: space-between; gap: 8px; min-height: 3rem }

h2 { margin: 0; color: var(--team); font-size: clamp(1rem, 8cqw, 1.6rem); line-height: 1.15; overflow-wrap: anywhere }

p { margin: 0 }

.score { display: flex; align-items: center; gap: 8px; padding: 8px 10px; border-radius: 10px; background: var(--night); font-size: clamp(1.5rem, 12cqw, 2.75rem) }

@container (max-width: 18rem) {
  .score .caption { display: none }
}

.buttons { display: grid; grid-template-columns: repeat(auto-fit, minmax(7.5rem, 1fr)); gap: 8px }

.buttons button {
  min-height: 3.5rem;
  border-color: color-mix(in srgb, var(--team) 55%, transparent);
  background: color-mix(in srgb, var(--team) 14%, transparent);
  font-size: 1.125rem;
  font-weight: 700;
}

.buttons button:hover { background: color-mix(in srgb, var(--team) 26%, transparent) }

.vacant {
  flex: 1;
  align-content: center;
  padding: 1rem 12%;
  border: 1px dashed var(--border);
  border-radius: 12px;
  color: var(--muted-foreground);
  text-align: center;
}

ul { display: grid; gap: 8px; margin: 0; padding: 0; list-style: none }

.occupant { --tone: var(--team); display: grid; gap: 4px; padding: 10px 12px; border-radius: 12px; background: var(--night) }

.off-the-board { --tone: #c3cddc }

.waiting_for_a_clock, .waiting_for_own_penalty { --tone: #7f8ca0; outline: 1px dashed var(--tone); outline-offset: -1px }

.time_is_up { --tone: var(--lamp) }

.headline { display: flex; align-items: center; justify-content: space-between; gap: 6px; font-size: clamp(1.3rem, 10cqw, 2.1rem); line-height: 1.1 }

.who.sub { font-size: 0.65em }

.time-left { display: flex; color: var(--tone) }

.charges { display: flex; flex-wrap: wrap; gap: 0 12px; color: var(--muted-foreground) }

.charges button { display: inline-flex; align-items: center; gap: 6px; min-height: 1.75rem; text-align: start; overflow-wrap: anywhere }

.charges button:hover { color: var(--foreground) }

.charges :global(svg) { flex: none; width: 0.85em; height: 0.85em }

.gauge { height: 4px; margin-block: 2px; border-radius: 2px; background: var(--border) }

.gauge div { height: 100%; border-radius: inherit; background: var(--tone) }

.remark { color: var(--lamp) }

.release { font-weight: 600 }
