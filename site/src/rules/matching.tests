import ./league { League }
import ./penalty { Call, Sanction }
import ./samples { home, visitor }

// The player of each term that still costs a skater.
fn left_short(calls: [Call], rule: Matching = :cancel, is_five_on_five: Bool = true) -> List<Int> {
  var terms = calls.flat_map(call => call.terms(0, League {}))
  apply(edit terms, rule, is_five_on_five)
  terms.filter(term => term.costs_a_skater()).map(term => Int(term.player))
}

test "equal penalties cancel in pairs, and the extra one stands" {
  expect left_short([home(4), visitor(20)]) == []
  expect left_short([home(4, :major), visitor(20, :major)]) == []
  expect left_short([home(4), home(7), visitor(20)]) == [7]
  expect left_short([home(4), visitor(20, :double_minor)]) == [20]
}

test "penalties of different kinds, or to one team, don't match" {
  expect left_short([home(4, :major), visitor(20)]) == [4, 20]
  expect left_short([home(4, :misconduct), visitor(20)]) == [20]
  expect left_short([home(4), home(7)]) == [4, 7]
}

test "cancelling leaves a team one player short where it could have been two" {
  expect left_short([home(4, :double_minor), home(7), visitor(20)]) == [4, 4]
  expect left_short([home(4, :major), home(4), home(7), visitor(20)]) == [4, 4]
  expect left_short([home(4, :double_minor), home(4), home(7), visitor(20, :double_minor)])
    == [4, 4]
}

test "two players' minors are cancelled ahead of a third's double minor" {
  expect left_short([home(7), home(9), home(4, :double_minor), visitor(20), visitor(21)]) == [4, 4]
}

test "cancelling avoids sending a teammate to the box" {
  expect left_short([home(7), home(4, :double_minor), visitor(20, :double_minor)]) == [7]
}

test "in a brawl, whoever was entered last is left to serve" {
  var calls = List<Call>()
  for player in 1..=20 {
    calls.extend([home(player, :major), home(player)])
    if player > 1 { calls.extend([visitor(player, :major), visitor(player)]) }
  }

  expect left_short(calls) == [20, 20]
}

test "a league can play one minor each at 4 on 4, but only from full strength" {
  expect left_short([home(4), visitor(20)], :four_on_four) == [4, 20]
  expect left_short([home(4), visitor(20)], :four_on_four, is_five_on_five: false) == []
  expect left_short([home(4), home(7), visitor(20)], :four_on_four) == [7]
  expect left_short([home(4), home(7, :major), visitor(20)], :four_on_four) == [7]
}

test "a league can turn cancelling off" {
  expect left_short([home(4, :major), visitor(20, :major)], :both_serve) == [4, 20]
}

type Sweater = Int where 1 <= it <= 4
type Scrum = List<(Sweater, Sanction)> where it.size <= 5

// How many players a team is short, and whether one needs a sub for a penalty that's left over.
fn burden(terms: [Term]) -> (Int, Bool) {
  short = Set.of(terms.filter(term => term.costs_a_skater()).map(term => term.player))
  (short.size, terms.any(term => term.effect == :cancelled and short.has(term.player)))
}

// Tries every way of cancelling a team's terms that leaves as many standing as in `settled`.
fn least_burden(called: [Term], settled: [Term], side: Side) -> (Int, Bool)? {
  var ways: List<List<Term>> = [[]]
  for term in called.filter(it => it.costs_a_skater()) {
    ways =
      ways.map(way => way + [term]) + ways.map(way => way + [Term { ..term, effect: :cancelled }])
  }

  ways.retain(
    way => Kind.all.all(kind => standing(way, side, kind) == standing(settled, side, kind))
  )
  ways.map(way => burden(way)).min()
}

test "no other way of cancelling would leave a team better off" (homes: Scrum, visitors: Scrum) {
  calls = homes.map(((player, sanction)) => home(player, sanction))
    + visitors.map(((player, sanction)) => visitor(player, sanction))
  called = calls.flat_map(call => call.terms(0, League {}))
  var settled = copy called
  apply(edit settled, :cancel, true)
  for side in Side.all {
    expect least_burden(called.filter(term => term.side == side), settled, side)
      == burden(settled.filter(term => term.side == side))
  }
}
