header { display: flex; align-items: center; justify-content: space-between }

p { margin: 4px 0 0; overflow-wrap: anywhere }

.leaving, .next-out { display: flex; align-items: center; gap: 10px; font-size: 1.5rem; font-weight: 800; line-height: 1.2 }

.leaving { margin: 0 0 12px; padding: 12px; border-radius: 10px; background: var(--lamp); color: var(--night) }

/* In a dialog it stays in sight, and takes little of the form's room. */
.leaving.pinned { position: sticky; top: 0; z-index: 1; margin: 0; padding: 4px 10px; font-size: 1.25rem }

.announcement { margin: 0 0 10px; padding: 10px 12px; border-radius: 10px; background: var(--stop); color: white; font-size: 1.2rem; font-weight: 800; line-height: 1.2 }

.announcement.taken-back { background: var(--secondary) }

.next-out { justify-content: space-between }

.countdown { white-space: nowrap }

.soon { color: var(--lamp) }

.at-a-whistle, .goal-news { font-size: 1.05rem }

.goal-news { margin: 0 0 10px }

.goal-news strong { color: var(--team) }

@media (prefers-reduced-motion: no-preference) {
  .leaving { animation: flash 0.5s 3 }
}

@keyframes flash {
  50% { background: white }
}

.welcome { display: flex; flex-wrap: wrap; gap: 8px }

.welcome button { flex: 1 }
