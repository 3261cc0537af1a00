// Tries the call that's in the form on a copy of the game, to see what it would do.
import ./conduct { Ejection }
import ./game { Game }
import ./penalty { Call, Number }
import ./periods { Reading }

pub type Trial { pub readonly game: Game, id: Int, call: Call }

// Given an entry's id, this changes that one in place of adding another.
pub fn Trial.new(take game: Game, changed_id: Int?, time: Reading, take call: Call) -> Trial {
  if changed_id is some(id) {
    game.revise(id, time, :penalty(call))
    return Trial { game, id, call }
  }

  game.record(time, :penalty(call))
  id = game.entries[game.entries.size - 1].id
  Trial { game, id, call }
}

pub type Warning = ejects(Ejection) | already_ejected(Ejection)

// A call ejects its player if they'd otherwise stay in the game, or stay in it for longer. A missed
// one can do that at a later stoppage than its own.
pub fn Trial.warning(self) -> Warning? {
  player = (@call.side, @call.player)
  ejection = try @game.conduct().ejections.get(player)
  var without = copy @game
  without.remove(@id)
  if without.conduct().ejections.get(player) is some(anyway) and anyway.place <= ejection.place {
    :already_ejected(anyway)
  } else {
    :ejects(ejection)
  }
}

// The ejection of one of the call's team, if it comes at the call's stoppage or before.
pub fn Trial.ejection_by_then(self, number: Number) -> Ejection? {
  ejection = try @game.conduct().ejections.get((@call.side, number))
  entry = try @game.entry(@id)
  if ejection.place <= entry.place(@game.schedule()) { ejection } else { none }
}
