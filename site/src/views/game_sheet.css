.game-sheet { display: grid; grid-template-columns: minmax(0, 1fr); gap: 10px }

header { display: flex; flex-wrap: wrap; align-items: baseline; gap: 6px 24px }

h2 { margin: 0; font-size: 1.4rem }

h3.caption { margin-top: 12px }

.exports { margin-inline-start: auto }

.totals { margin: 0; color: var(--muted-foreground) }

.team-name { color: light-dark(var(--team-on-ice), var(--team)) }

.wrapped, .team-name { white-space: normal }

.time { font-weight: 700; white-space: nowrap }

.time.due { color: var(--muted-foreground); font-style: italic; font-weight: 400 }
