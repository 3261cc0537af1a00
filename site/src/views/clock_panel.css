.clock-panel { container-type: inline-size; display: grid; gap: 12px; background: var(--night) }

header { display: flex; justify-content: space-between }

.period { color: var(--foreground) }

.running .clock-state { color: var(--go) }

.game-clock { display: flex; justify-content: center; padding-block: 4px; color: var(--lamp); font-size: min(26cqw, 7.5rem, 13vh) }

.start-or-whistle { border: 0; background: var(--go); color: var(--night); font-weight: 700 }

.start-or-whistle.whistle { background: var(--stop); color: white }

.start-or-whistle:disabled { background: var(--muted); color: var(--muted-foreground) }

.main-button { min-height: 4.25rem; font-size: 1.5rem }

.corrections { display: grid; grid-template-columns: 1fr auto 1fr; gap: 8px }
