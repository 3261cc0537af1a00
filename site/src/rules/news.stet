// The players whose ejection has come or gone since the clock was last started.
import json { Json }
import ./clock { Instant }
import ./game { Game }
import ./matching { Player }

// What's said of each comes from the game as it stands, so it can't be out of date.
pub data News { players: List<Player> = [] }
pub News is Json

// Call this with each change to a game, including an undo.
pub fn News.follow(edit self, before: Game, after: Game, now: Instant) {
  if after.is_running(now) and not before.is_running(now) { @players.clear() }
  (earlier, later) = (before.conduct(), after.conduct())
  for player in earlier.ejections.keys() + later.ejections.keys() {
    has_changed = earlier.ejections.has(player) != later.ejections.has(player)
    if has_changed and not @players.has(player) { @players.push(player) }
  }
}
