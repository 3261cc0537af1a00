.rink { flex: 1; display: grid; align-content: start; gap: 10px }

header { display: flex; align-items: center; justify-content: space-between; gap: 12px }

p { margin: 0 }

.strength { font-size: 2.25rem; font-weight: 800; line-height: 1; white-space: nowrap }

.strength small { font-size: 0.5em }

.strength span, .situation { color: var(--team, var(--muted-foreground)) }

.situation { font-size: 1.05rem; font-weight: 700; text-align: end; overflow-wrap: anywhere }

svg { display: block; width: 100%; max-height: 10.5rem; fill: none; stroke-width: 0.5 }

.ice { fill: #e6f1f8 }

.red { stroke: #e59aa0 }

.blue { stroke: #8db6df }

.crease { fill: #bcdcf2 }

.goalie { fill: var(--team-on-ice) }

.place { fill: transparent; stroke: var(--team-on-ice); stroke-width: 0.7; stroke-dasharray: 2 1.77; transition: fill 0.3s }

.skater { fill: var(--team-on-ice); stroke-dasharray: none }

@media (max-width: 56rem) {
  svg { max-height: 6rem }
}
