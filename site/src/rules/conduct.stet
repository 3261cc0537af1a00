// What each player has been called for, and who's been ejected for it.
import ./league { League, Limit }
import ./penalty { Call, Number, Player, Side }
import ./periods { Place }

// What a player can be ejected for. Within one stoppage, the first of these is the reason.
pub table Ground    | one: Str           | many: Str {
  match_penalty     | "match penalty"    | "match penalties"
  game_misconduct   | "game misconduct"  | "game misconducts"
  penalties         | "penalty"          | "penalties"
  stick_infractions | "stick infraction" | "stick infractions"
  misconducts       | "misconduct"       | "misconducts"
}

// How many it takes to be ejected, or none if that limit is off.
pub fn Ground.limit(self, league: League) -> Limit? {
  match self {
    :match_penalty | :game_misconduct => 1
    :penalties => league.penalty_limit
    :stick_infractions => league.stick_limit
    :misconducts => league.misconduct_limit
  }
}

// Spaces and hyphens, including those that a phone's keyboard or a paste may give.
const gaps: List<Text> = [" ", "\u{a0}", "-", "\u{2010}", "\u{2011}"]

// Infractions are compared in this form.
pub fn without_gaps(infraction: Str) -> Text {
  var text: Text = infraction
  for gap in gaps { text = text.replace(gap, "") }
  text
}

const stick_infractions: List<Text> = [
  "buttending", "crosschecking", "highsticking", "slashing", "spearing",
]

fn is_stick_infraction(infraction: Str) -> Bool {
  typed = without_gaps(infraction)
  stick_infractions.any(name => name.equals_no_case_ascii(typed))
}

// How much a call adds to its player's count.
fn Ground.weight(self, call: Call) -> Size {
  match (self, call.sanction) {
    (:match_penalty, :match_penalty) | (:game_misconduct, :game_misconduct) => 1
    (:misconducts, :misconduct) => 1
    (:penalties, :double_minor) => 2
    (:penalties, :minor | :major | :match_penalty | :misconduct) => 1
    (:stick_infractions, :minor | :double_minor | :major | :match_penalty) =>
      Int(is_stick_infraction(call.infraction))
    else => 0
  }
}

// What a call adds to one of a player's counts, as the league words it.
pub spec fn added_by(call: Call, player: Player, ground: Ground) -> Int {
  if call.side != player.0 or call.player != player.1 { return 0 }
  is_foul = call.sanction is :minor | :double_minor | :major | :match_penalty
  match ground {
    :match_penalty => Int(call.sanction == :match_penalty)
    :game_misconduct => Int(call.sanction == :game_misconduct)
    :penalties => Int(is_foul or call.sanction == :misconduct) + Int(call.sanction == :double_minor)
    :stick_infractions => Int(is_foul and is_stick_infraction(call.infraction))
    :misconducts => Int(call.sanction == :misconduct)
  }
}

pub spec fn total(calls: [(Int, Call)], player: Player, ground: Ground) -> Int {
  calls.sum(((_, call)) => added_by(call, player, ground))
}

pub spec fn is_enough(count: Int, ground: Ground, league: League) -> Bool {
  match ground {
    :match_penalty | :game_misconduct => count >= 1
    :penalties => league.penalty_limit is some(limit) and count >= limit
    :stick_infractions => league.stick_limit is some(limit) and count >= limit
    :misconducts => league.misconduct_limit is some(limit) and count >= limit
  }
}

// `call_id` is the call that reached the limit, and `place` is its stoppage's.
pub data Ejection { ground: Ground, call_id: Int, place: Place }

// This is where ejections are decided. It needs no box, so a form can try a call out quickly.
pub type Conduct {
  pub readonly league: League,
  counts: Map<(Player, Ground), Int> = Map(),
  pub readonly ejections: Map<Player, Ejection> = Map(),
}
  claim every _, count in @counts { count >= 0 }
  claim every player: Player {
    @ejections.has(player)
      == any ground: Ground { is_enough(@count(player, ground), ground, @league) }
  }

pub fn Conduct.new(league: League) -> Conduct { Conduct { league } }

pub fn Conduct.count(self, player: Player, ground: Ground) -> Int {
  @counts.get((player, ground)) else 0
}

// Counts the calls of one stoppage, and returns those who are first ejected at it.
pub fn Conduct.book(edit self, calls: [(Int, Call)], place: Place) -> List<Player> {
  spec was = old self
  claim @league == was.league
  claim every player: Player {
    every ground: Ground {
      @count(player, ground) == was.count(player, ground) + total(calls, player, ground)
    }
  }

  claim every (_, call) in calls {
    if call.sanction == :game_misconduct { @ejections.has((call.side, call.player)) }
  }

  // Only a player's first ejection counts.
  claim every player, ejection in was.ejections { @ejections.get(player) == ejection }
  claim every player: Player {
    result.has(player) == (@ejections.has(player) and not was.ejections.has(player))
  }

  // A new one is at this stoppage, and on the first ground that holds.
  claim every player in result {
    @ejections.get(player) is some(it) and it.place == place and @is_first_ground(player, it.ground)
  }

  var newly_ejected = List<Player>()
  for done, ground in Ground.all {
    invariant every player: Player {
      every it: Ground {
        @count(player, it)
          == was.count(player, it) + if Int(it) < done { total(calls, player, it) } else { 0 }
      }
    }

    invariant every player: Player {
      newly_ejected.has(player) == (@ejections.has(player) and not was.ejections.has(player))
    }

    invariant every player in newly_ejected {
      @ejections.get(player) is some(it)
        and it.place == place
        and Int(it.ground) < done
        and @is_first_ground(player, it.ground)
    }

    newly_ejected.append(@book_on(ground, calls, place))
  }

  newly_ejected
}

spec fn Conduct.is_first_ground(self, player: Player, ground: Ground) -> Bool {
  is_enough(@count(player, ground), ground, @league) and every other: Ground {
    Int(other) >= Int(ground) or not is_enough(@count(player, other), other, @league)
  }
}

fn Conduct.book_on(edit self, ground: Ground, calls: [(Int, Call)], place: Place) -> List<Player> {
  spec was = old self
  claim @league == was.league
  claim every player: Player {
    every it: Ground {
      @count(player, it)
        == was.count(player, it) + if it == ground { total(calls, player, it) } else { 0 }
    }
  }

  claim every player, ejection in was.ejections { @ejections.get(player) == ejection }
  claim every player: Player {
    result.has(player) == (@ejections.has(player) and not was.ejections.has(player))
  }

  claim every player in result {
    @ejections.get(player) is some(it) and it.place == place and it.ground == ground
  }

  var newly_ejected = List<Player>()
  for done, (call_id, call) in calls {
    invariant every player: Player {
      every it: Ground {
        @count(player, it)
          == was.count(player, it) + if it == ground { total(calls[..done], player, it) } else { 0 }
      }
    }

    invariant every player: Player {
      newly_ejected.has(player) == (@ejections.has(player) and not was.ejections.has(player))
    }

    invariant every player in newly_ejected {
      @ejections.get(player) is some(it) and it.place == place and it.ground == ground
    }

    weight = ground.weight(call)
    if weight == 0 { continue }
    player = (call.side, call.player)
    count = @count(player, ground) + weight
    @counts[(player, ground)] = count
    if ground.limit(@league) is some(limit) and count >= limit and not @ejections.has(player) {
      @ejections[player] = Ejection { ground, call_id, place }
      newly_ejected.push(player)
    }
  }

  newly_ejected
}

pub fn Conduct.ejected(self, side: Side) -> List<Number> {
  @ejections.keys().filter(player => player.0 == side).map(player => player.1).sorted()
}

// The limits that one more would take this player to. A count of zero isn't worth a warning.
pub fn Conduct.near_limits(self, player: Player) -> List<Ground> {
  Ground.all.filter(ground => {
    count = @count(player, ground)
    count > 0 and ground.limit(@league) is some(limit) and count == limit - 1
  })
}

// Those who are one short of a limit, and still in the game.
pub fn Conduct.one_short(self, side: Side) -> List<Number> {
  counted = Set.of(@counts.keys().map(key => key.0)).keys()
  near = counted.filter(
    player => player.0 == side
      and not @ejections.has(player)
      and not @near_limits(player).is_empty()
  )
  near.map(player => player.1).sorted()
}
