// Watches who's in the box at each second of random games, and judges the times and Notes by that.
import ./rules/board { Board }
import ./rules/door { Seat }
import ./rules/game { Game }
import ./rules/league { League, Matching }
import ./rules/penalty { Call, Sanction }
import ./rules/periods { Reading }
import ./rules/replay { Replay }
import ./sheet

// Few players and short penalties make it common for a server to have one of his own.
type Sweater = Int where 1 <= it <= 3
type Whistle = Int where 0 <= it <= 5

data Foul { at: Whistle, player: Sweater, sanction: Sanction, served_by: Sweater, is_matched: Bool }
type Fouls = List<Foul> where it.size <= 10

const period_length = 120

fn reading(second: Int) -> Reading { Reading { period: 1, left: period_length - second } }

// All of the fouls are Home's. One that's matched comes with a minor or a major to the Visitors.
fn game_of(fouls: [Foul], matching: Matching) -> Game {
  var game =
    Game(league: League { period: period_length, minor: 4, major: 7, misconduct: 10, matching })
  for index, foul in fouls {
    Foul { at, player, sanction, served_by, is_matched } = foul
    game.record(reading(at * 3), :penalty(Call { side: :home, player, sanction, served_by }))
    if is_matched {
      reply: Sanction = if sanction is :major | :match_penalty { :major } else { :minor }
      game.record(
        reading(at * 3),
        :penalty(Call { side: :visitor, player: index, sanction: reply }),
      )
    }
  }

  game
}

// The box at each second, until every penalty is over.
fn watched(game: Game) -> List<Replay> {
  var seen = List<Replay>()
  for second in 0..period_length {
    replay = game.replay(reading(second))
    seen.push(replay)
    if second >= 15 and replay.box.terms.all(it => it.is_over()) { break }
  }

  seen
}

fn seat_for(replay: Replay, index: Size) -> Seat? {
  replay.door.seats.first_where(seat => seat.terms.has(index))
}

test "a penalty waits only as a third, behind its player's own, or behind what its server sits" (
  fouls: Fouls,
  matching: Matching,
) {
  set_time_limit(120s)
  for replay in watched(game_of(fouls, matching)) {
    terms = replay.box.terms
    for index, term in terms {
      if term.stage != :waiting { continue }
      others = (terms[..index] + terms[index + 1..]).filter(it => it.side == term.side)
      is_third =
        term.costs_a_skater() and others.count(it => it.costs_a_skater() and it.is_running()) == 2
      has_own = others.any(it => it.player == term.player and not it.is_over())
      is_server_busy = seat_for(replay, index) is some(seat)
        and seat.terms.any(it => it < index and not terms[it].is_over())
      expect is_third or has_own or is_server_busy
    }

    // Nobody serves two at once, either.
    for seat in replay.door.seats { expect seat.terms.count(it => terms[it].is_running()) <= 1 }
  }
}

test "a sub comes in only for someone who's ejected, or who's in the box" (
  fouls: Fouls,
  matching: Matching,
) {
  set_time_limit(120s)
  var with_subs = Set<Size>()
  for replay in watched(game_of(fouls, matching)) {
    for seat in replay.door.seats {
      :sub(sub) = seat.sitter else continue
      number = sub.replaces
      taken_over = seat.terms.filter(index => with_subs.has(index))
      for index in seat.terms { with_subs.add(index) }
      if taken_over.is_empty() {
        expect replay.conduct.ejections.has((seat.side, number))
          or replay.door.seats.any(it => it.side == seat.side and it.sitter == :sweater(number))
      } else {
        // Nobody else's penalty is later made to wait behind what the sub has.
        players = taken_over.map(index => replay.box.terms[index].player)
        expect seat.terms.all(index => players.has(replay.box.terms[index].player))
      }
    }
  }
}

test "a Note says that a teammate sat just if he was in the box for some of that penalty" (
  fouls: Fouls,
  matching: Matching,
) {
  set_time_limit(120s)
  game = game_of(fouls, matching)
  seen = watched(game)
  for row in sheet.penalty_rows(game, seen[seen.size - 1], game.forecast()) {
    for number in 1..=3 {
      has_sat = seen.any(
        replay => replay.door.seats.any(
          seat => seat.sitter == :sweater(number) and seat.terms.any(index => {
            term = replay.box.terms[index]
            term.call_id == row.id and (term.is_running() or term.is_paused())
          })
        )
      )
      expect row.note.contains("#{number} sat") == (has_sat and row.player != "#{number}")
    }
  }
}

test "whoever leaves the box is announced unless he's ejected, and has nothing left to sit" (
  fouls: Fouls,
  matching: Matching,
) {
  set_time_limit(120s)
  game = game_of(fouls, matching)
  (seen, future) = (watched(game), game.forecast())
  for second in 1..seen.size {
    present = seen[second]
    gone = seen[second - 1].door.seats.filter(
      seat => not present.has_ejected(seat)
        and not present.door.seats.any(it => it.has_sitter_of(seat))
    )
    is_running = not game.entries.any(entry => entry.time == reading(second))
    told = Board(present, future, is_running).leaving.filter(exit => exit.at == second)
    expect told.size == gone.size and told.all(exit => gone.has(exit.seat))
    for seat in gone {
      for index in seat.terms {
        term = present.box.terms[index]
        is_excused =
          not term.costs_a_skater() and present.conduct.ejections.has((term.side, term.player))
        expect term.is_over() or is_excused
      }
    }
  }
}
