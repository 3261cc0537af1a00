header { display: flex; flex-wrap: wrap; align-items: center; justify-content: space-between; gap: 8px }

h2 { margin: 0; font-size: 1.4rem }

.picture { position: relative; margin: 1.5rem 1rem 1.75rem 2.5rem; padding-block: 6px; background: var(--night) }

.picture p { position: relative; margin: 0.5rem; text-align: center }

.mark { position: absolute; inset-block: 0 }

.tick { border-left: 1px solid var(--border) }

.tick span, .goal span { position: absolute; translate: -50%; font-size: 0.75rem; white-space: nowrap }

.tick span { top: calc(100% + 4px); color: var(--muted-foreground) }

.goal { border-left: 2px solid var(--team) }

.goal span { bottom: 100%; padding-inline: 6px; border-radius: 6px; background: var(--team); color: var(--night); font-weight: 700 }

.lane { position: relative; height: 1.6rem }

.lane strong { position: absolute; right: calc(100% + 8px); color: var(--team); line-height: 1.6rem; white-space: nowrap }

.mark.bar { inset-block: 4px; border-radius: 4px }

.short_handed { background: var(--team) }

.off_the_board { border: 1px solid var(--team); background: repeating-linear-gradient(135deg, var(--team) 0 1.5px, transparent 1.5px 6px) }

.waiting { border: 1px dashed var(--team) }

.power-play { background: color-mix(in srgb, var(--team) 18%, transparent) }

/* What's only forecast is dimmed. */
.unplayed { border-left: 2px solid var(--lamp); background: color-mix(in srgb, var(--card) 50%, transparent) }

.legend { --team: #c3cddc; display: flex; flex-wrap: wrap; gap: 4px 20px; margin: 2.25rem 0 0; padding: 0; color: var(--muted-foreground); font-size: 0.8rem }

.legend li { display: flex; align-items: center; gap: 6px }

.swatch { width: 1.5rem; height: 0.8rem; border-radius: 3px }
