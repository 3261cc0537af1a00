// Compares ejections with a timekeeper who counts each player's penalties by hand, and then writes
// in a game misconduct.
import ./box { Goal }
import ./game { Game }
import ./league { League, Matching }
import ./penalty { Call, Player, Sanction, Side }
import ./periods { Reading }

// Few players and few stoppages make repeat offenders, and ties, common.
type Sweater = Int where 1 <= it <= 2
type Whistle = Int where 0 <= it <= 7
type SmallLimit = Int where 1 <= it <= 4

data Foul {
  at: Whistle,
  side: Side,
  player: Sweater,
  sanction: Sanction,
  is_slash: Bool,
  served_by: Sweater?,
}

data Limits { penalties: SmallLimit?, sticks: SmallLimit?, misconducts: SmallLimit? }

// They're entered in this order, whatever their times.
type Fouls = List<Foul> where it.size <= 16
type Goals = List<(Whistle, Side)> where it.size <= 3

const players: List<Player> = [(:home, 1), (:home, 2), (:visitor, 1), (:visitor, 2)]

// There are two stoppages in each period, and two in overtime.
fn reading(at: Whistle) -> Reading { Reading { period: at / 2 + 1, left: 5 - at % 2 * 3 } }

fn game_of(fouls: [Foul], goals: Goals, limits: Limits, matching: Matching) -> Game {
  var game = Game(league: League {
    period: 6,
    overtime: 6,
    minor: 4,
    major: 9,
    misconduct: 12,
    matching,
    penalty_limit: limits.penalties,
    stick_limit: limits.sticks,
    misconduct_limit: limits.misconducts,
  })

  for _ in 0..3 {
    game.start_clock(0)
    game.begin_next_period(6000)
  }

  for (at, side) in goals { game.record(reading(at), :goal(Goal { side })) }
  for foul in fouls {
    game.record(
      reading(foul.at),
      :penalty(Call {
        side: foul.side,
        player: foul.player,
        sanction: foul.sanction,
        infraction: if foul.is_slash { "Slashing" } else { "Hooking" },
        served_by: foul.served_by,
      }),
    )
  }

  game
}

fn reaches(count: Int, limit: SmallLimit?) -> Bool { limit is some(most) and count >= most }

// When and why a player is ejected.
fn counted_by_hand(fouls: [Foul], player: Player, limits: Limits) -> (Whistle, Str)? {
  for at in 0..=7 {
    own = fouls.filter(it => (it.side, it.player) == player and it.at <= at)
    timed = own.filter(it => it.sanction is not :bench_minor | :game_misconduct)
    penalties = timed.size + timed.count(it => it.sanction == :double_minor)
    sticks = timed.count(it => it.is_slash and it.sanction != :misconduct)
    misconducts = timed.count(it => it.sanction == :misconduct)
    if own.any(it => it.sanction == :match_penalty) { return (at, "match_penalty") }
    if own.any(it => it.sanction == :game_misconduct) { return (at, "game_misconduct") }
    if reaches(penalties, limits.penalties) { return (at, "penalties") }
    if reaches(sticks, limits.sticks) { return (at, "stick_infractions") }
    if reaches(misconducts, limits.misconducts) { return (at, "misconducts") }
  }

  none
}

test "a player is ejected when and why a count by hand says" (fouls: Fouls, limits: Limits) {
  game = game_of(fouls, [], limits, :cancel)
  for player in players {
    found = game.conduct().ejections.get(player)
    expect found.map(it => (game.entry(it.call_id)?.time, it.ground.name))
      == counted_by_hand(fouls, player, limits).map(((at, why)) => (some(reading(at)), why))
  }
}

test "in the box, an ejection is just like a game misconduct" (
  fouls: Fouls,
  goals: Goals,
  limits: Limits,
  matching: Matching,
) {
  var written_in = fouls.map(it => if it.sanction == :match_penalty {
    Foul { ..it, sanction: :major }
  } else {
    it
  })

  for (side, player) in players {
    (at, _) = counted_by_hand(fouls, (side, player), limits) else continue
    written_in.push(Foul {
      at,
      side,
      player,
      sanction: :game_misconduct,
      is_slash: false,
      served_by: none,
    })
  }

  off = Limits { penalties: none, sticks: none, misconducts: none }
  (game, by_hand) =
    (game_of(fouls, goals, limits, matching), game_of(written_in, goals, off, matching))
  for at in 0..=7 {
    (found, expected) =
      (game.replay(reading(at)).forecast(), by_hand.replay(reading(at)).forecast())
    expect found.box.terms == expected.box.terms and found.strengths == expected.strengths
    expect found.door.seats == expected.door.seats and found.door.exits == expected.door.exits
  }
}

test "an ejected player never sits or goes back on, and the team still serves" (
  fouls: Fouls,
  goals: Goals,
  limits: Limits,
  matching: Matching,
) {
  game = game_of(fouls, goals, limits, matching)
  for player in players {
    (ejected_at, _) = counted_by_hand(fouls, player, limits) else continue
    expect game.forecast().door.exits.all(
      exit => exit.at <= game.schedule().elapsed(reading(ejected_at))
        or (exit.seat.side, exit.seat.sitter) != (player.0, :sweater(player.1))
    )

    for at in ejected_at..=7 {
      present = game.replay(reading(at))
      seats = present.door.seats.filter(seat => seat.side == player.0)
      expect seats.all(seat => seat.sitter != :sweater(player.1))
      for index, term in present.box.terms {
        is_owed = term.side == player.0 and term.costs_a_skater() and not term.is_over()
        expect not is_owed or seats.any(seat => seat.terms.has(index))
      }
    }
  }
}
