import ./league { League }
import ./penalty { Call, Sanction }
import ./periods { Place }
import ./replay { Replay, Stoppage }
import ./samples { home, visitor }

// The player of each term that still costs a skater.
fn left_short(calls: [Call], rule: Matching = :cancel, is_five_on_five: Bool = true) -> List<Int> {
  var terms = calls.flat_map(call => call.terms(0, League {}))
  apply(edit terms, [], rule, is_five_on_five)
  terms.filter(term => term.costs_a_skater()).map(term => Int(term.player))
}

test "equal penalties cancel in pairs, and the extra one stands" {
  expect left_short([home(4), visitor(20)]) == []
  expect left_short([home(4, :major), visitor(20, :major)]) == []
  expect left_short([home(4), home(7), visitor(20)]) == [7]
  expect left_short([home(4), visitor(20, :double_minor)]) == [20]
}

test "penalties of different kinds, or to one team, don't match" {
  expect left_short([home(4, :major), visitor(20)]) == [4, 20]
  expect left_short([home(4, :misconduct), visitor(20)]) == [20]
  expect left_short([home(4), home(7)]) == [4, 7]
}

test "cancelling leaves a team one player short where it could have been two" {
  expect left_short([home(4, :double_minor), home(7), visitor(20)]) == [4, 4]
  expect left_short([home(4, :major), home(4), home(7), visitor(20)]) == [4, 4]
  expect left_short([home(4, :double_minor), home(4), home(7), visitor(20, :double_minor)])
    == [4, 4]
}

test "two players' minors are cancelled ahead of a third's double minor" {
  expect left_short([home(7), home(9), home(4, :double_minor), visitor(20), visitor(21)]) == [4, 4]
}

test "cancelling avoids sending a teammate to the box" {
  expect left_short([home(7), home(4, :double_minor), visitor(20, :double_minor)]) == [7]
}

test "what's left over is cancelled from a player who needs a sub anyway" {
  expect left_short([
    home(7, :double_minor), home(4, :double_minor), home(4, :misconduct), visitor(20),
  ]) == [7, 7, 4]
}

test "what's left over stays with one player, and otherwise goes to the first entered" {
  expect left_short([home(7, :double_minor), home(4, :double_minor), visitor(20)]) == [7, 4, 4]
  expect left_short([home(7), home(4, :major), home(4), home(7, :major), visitor(20, :major)])
    == [7, 4, 7]
  expect left_short([
    home(7, :double_minor), home(4, :major), home(4, :double_minor), visitor(20, :major),
    visitor(20),
  ]) == [7, 7, 4]
}

test "in a brawl, whoever was entered last is left to serve" {
  var calls = List<Call>()
  for player in 1..=20 {
    calls.extend([home(player, :major), home(player)])
    if player > 1 { calls.extend([visitor(player, :major), visitor(player)]) }
  }

  expect left_short(calls) == [20, 20]
}

test "a league can play one minor each at 4 on 4, but only from full strength" {
  expect left_short([home(4), visitor(20)], :four_on_four) == [4, 20]
  expect left_short([home(4), visitor(20)], :four_on_four, is_five_on_five: false) == []
  expect left_short([home(4), home(7), visitor(20)], :four_on_four) == [7]
  expect left_short([home(4), home(7, :major), visitor(20)], :four_on_four) == [7]
}

test "a league can turn cancelling off" {
  expect left_short([home(4, :major), visitor(20, :major)], :both_serve) == [4, 20]
}

type Sweater = Int where 1 <= it <= 4
type Scrum = List<(Sweater, Sanction)> where it.size <= 5

// How many players a team is short, and for how many of them a sub has to sit.
fn burden(terms: [Term], calls: [Call]) -> (Int, Int) {
  short = Set.of(terms.filter(term => term.costs_a_skater()).map(term => term.player)).keys()
  subs = short.count(
    player => terms.any(term => term.player == player and term.effect == :cancelled)
      or calls.any(
        call => call.player == player
          and call.sanction is :misconduct | :game_misconduct | :match_penalty
      )
  )

  (short.size, subs)
}

// Every way of cancelling a team's terms that leaves as many standing as in `settled`.
fn ways_to_cancel(calls: [Call], settled: [Term], side: Side) -> List<List<Term>> {
  var ways: List<List<Term>> = [[]]
  for term in calls.flat_map(call => call.terms(0, League {})).filter(it => it.costs_a_skater()) {
    ways =
      ways.map(way => way + [term]) + ways.map(way => way + [Term { ..term, effect: :cancelled }])
  }

  ways.filter(
    way => Kind.all.all(kind => standing(way, side, kind) == standing(settled, side, kind))
  )
}

test "no other way of cancelling would leave a team better off" (homes: Scrum, visitors: Scrum) {
  calls = homes.map(((player, sanction)) => home(player, sanction))
    + visitors.map(((player, sanction)) => visitor(player, sanction))
  var replay = Replay(League {})
  replay.stop_at(Stoppage { place: Place { at: 0 }, calls: calls.map(call => (0, call)) })
  for side in Side.all {
    own = calls.filter(call => call.side == side)
    settled = replay.box.terms.filter(term => term.side == side)
    least = ways_to_cancel(own, settled, side).map(way => burden(way, own)).min()
    expect least == burden(settled, own)

    // The subs that were counted are the ones who sit.
    expect least?.1 == replay.door.seats.count(seat => seat.side == side and seat.sitter is :sub(_))
  }
}
