// The words for who's in the box and when they leave.
import ./rules/board { Occupant }
import ./rules/clock
import ./rules/conduct { Conduct, Ejection, Ground }
import ./rules/door { Seat }
import ./rules/game { Game }
import ./rules/league { League }
import ./rules/penalty { Call, Player, Sitter }
import ./rules/replay { Replay }
import ./rules/trial { Warning }

pub fn sitter(who: Sitter) -> Text {
  match who {
    :sweater(number) => "#{number}"
    :sub(sub) if sub.ordinal > 1 => "sub {sub.ordinal} for #{sub.replaces}"
    :sub(sub) => "sub for #{sub.replaces}"
  }
}

pub fn names(game: Game, seats: [Seat]) -> Text {
  seats.map(seat => "{game.teams.name(seat.side)} {sitter(seat.sitter)}").join(", ")
}

pub fn overdue(game: Game, at_once: [Seat], at_a_whistle: [Seat]) -> Text? {
  var parts = List<Text>()
  if not at_once.is_empty() { parts.push("Overdue: let out {names(game, at_once)}.") }
  if not at_a_whistle.is_empty() {
    parts.push("At the next whistle, let out {names(game, at_a_whistle)}.")
  }

  if parts.is_empty() { none } else { parts.join(" ") }
}

// A time on the scoreboard, which names its period unless that's the present one.
pub fn time(game: Game, elapsed: Int) -> Text {
  reading = game.schedule().ending_at(elapsed)
  if reading.period == game.period() { clock.format(reading.left) } else { reading.text() }
}

pub fn charge(call: Call) -> Text {
  if call.infraction.is_empty() {
    call.sanction.label
  } else {
    "{call.sanction.label}: {call.infraction}"
  }
}

// Why a player was ejected. It gives the limit, even if a double minor took them past it.
pub fn reason(ground: Ground, league: League) -> Text {
  if ground is :match_penalty | :game_misconduct { return ground.one }
  limit = ground.limit(league) else panic("a limit that's off ejects nobody")
  limit.with_noun(ground.one, ground.many)
}

// The counts of a player who's one short, as in "2 of 3 penalties".
pub fn near_limits(conduct: Conduct, player: Player) -> Text {
  conduct.near_limits(player)
    .map(ground => "{conduct.count(player, ground)} of {reason(ground, conduct.league)}")
    .join(", ")
}

pub fn player_name(game: Game, player: Player) -> Text { "{game.teams.name(player.0)} #{player.1}" }

pub fn announcement(game: Game, conduct: Conduct, player: Player) -> Text {
  name = player_name(game, player)
  ejection = conduct.ejections.get(player) else return "{name} is no longer ejected"
  "{name} is ejected: {reason(ejection.ground, conduct.league)}"
}

// As in "1st 14:00, 3 penalties".
pub fn when_and_why(game: Game, ejection: Ejection) -> Text {
  entry = game.entry(ejection.call_id) else panic("an ejection comes from an entry")
  "{entry.time.text()}, {reason(ejection.ground, game.league)}"
}

pub fn warning(game: Game, player: Player, found: Warning) -> Text {
  name = player_name(game, player)
  match found {
    :ejects(ejection) => "This ejects {name} ({when_and_why(game, ejection)})."
    :already_ejected(ejection) => "{name} is already ejected ({when_and_why(game, ejection)})."
  }
}

pub fn counts(conduct: Conduct, player: Player) -> Text {
  shown: List<Ground> = [:penalties, :stick_infractions, :misconducts]
  shown.map(it => conduct.count(player, it).with_noun(it.one, it.many)).join(", ")
}

// Why this player's clock isn't running, or why it doesn't count in the usual way.
pub fn remark(game: Game, occupant: Occupant) -> Text? {
  match (occupant.status, occupant.effect) {
    (:time_is_up, _) => "Time is up"
    (:waiting_for_a_clock, _) => "Waits its turn, starts at {time(game, occupant.starts)}"
    (:following_another, _) => "Follows another, starts at {time(game, occupant.starts)}"
    (:paused(until), _) => "Paused until {time(game, until)}"
    (:serving, :cancelled) => "Matching, team isn't short"
    (:serving, :four_on_four) => "Matching, no goal ends it"
    (:serving, :personal) => "Team isn't short"
    (:serving, :short_handed | :washed_out) => none
  }
}

pub fn release(game: Game, occupant: Occupant) -> Text {
  time_up = time(game, occupant.time_up)
  whistle = if occupant.status == :time_is_up {
    "the next whistle"
  } else {
    "the first whistle after {time_up}"
  }

  goes_on = occupant.goes_on else return "Out at {whistle}"
  if goes_on == occupant.time_up { return "Out at {time_up}" }
  "Out at {whistle}, or at {time(game, goes_on)} if play goes on"
}

// What a goal did to the other team's penalties.
pub fn relief(game: Game, replay: Replay, goal_id: Int) -> Text {
  found = replay.reliefs.get(goal_id) else return "The clock hasn't reached it"
  match found {
    :ended(index) => {
      ended = replay.box.terms[index]
      has_more =
        replay.box.terms[index + 1..].any(it => it.call_id == ended.call_id and it.costs_a_skater())
      if has_more {
        "Ends the first half of #{ended.player}'s double minor"
      } else {
        "Ends #{ended.player}'s minor"
      }
    }
    :washed_out(call_id) => {
      some(:penalty(call)) = game.entry(call_id)?.event else panic("a call comes from an entry")
      match call.sanction {
        :bench_minor => "Washes out the bench minor"
        :double_minor => "Washes out the first half of #{call.player}'s double minor"
        else => "Washes out #{call.player}'s minor"
      }
    }
    :not_short_handed => "No power play, so no penalty ends"
    :no_minor => "A major runs its full time"
    :penalty_shot => "A penalty shot ends no penalty"
    :rule_is_off => "Goals don't end penalties in this league"
  }
}
