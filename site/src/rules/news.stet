// The players whose ejection has come or gone since the clock was last started, and the goals that
// have come to wash out a minor.
import json { Json }
import ./box { Relief }
import ./clock { Instant }
import ./game { Game }
import ./penalty { Player }
import ./replay { Replay }

// What's said of each comes from the game as it stands, so it can't be out of date.
pub data News { players: List<Player> = [], goal_ids: List<Int> = [] }
pub News is Json

// Call this with each change to a game, including an undo.
pub fn News.follow(edit self, before: Game, after: Game, now: Instant) {
  if after.is_running(now) and not before.is_running(now) { self = News {} }
  (earlier, later) = (before.conduct(), after.conduct())
  for player in earlier.ejections.keys() + later.ejections.keys() {
    has_changed = earlier.ejections.has(player) != later.ejections.has(player)
    if has_changed and not @players.has(player) { @players.push(player) }
  }

  known = wash_outs(before, now)
  for id, relief in wash_outs(after, now) {
    if known.get(id) != relief and not @goal_ids.has(id) { @goal_ids.push(id) }
  }
}

fn wash_outs(game: Game, now: Instant) -> Map<Int, Relief> {
  // This spares most games a replay at each tap.
  if not game.entries.any(it => it.event is :penalty(call) and call.is_delayed) { return Map() }
  var reliefs = game.replay(game.reading(now)).reliefs
  reliefs.retain((_, relief) => relief is :washed_out(_))
  reliefs
}

// Whether this goal is news, and still washes out a minor.
pub fn News.has_wash_out(self, goal_id: Int, present: Replay) -> Bool {
  @goal_ids.has(goal_id) and present.reliefs.get(goal_id) is some(:washed_out(_))
}
